// Amounts of money.

pub type Dollars = Decimal(2)
pub type Price = Dollars where 1 <= it <= 1_000_000, "Enter an amount from $1 to $1,000,000."
