// Amounts of money, and the rent for a run of nights.
import time
import ./span { Span }

pub type Dollars = Decimal(2)
pub type Price = Dollars where 1 <= it <= 1_000_000, "Enter an amount from $1 to $1,000,000."

// Each night costs its share of its own month, so a whole month always costs the monthly rent.
pub fn rent_for(span: Span, monthly_rent: Price) -> Dollars {
  span.months().sum(part => {
    first = part.check_in()
    (monthly_rent * part.nights()).div(time.days_in_month(first.year, first.month), :half_up)
  })
}

pub fn per_night(total: Dollars, span: Span) -> Dollars { total.div(span.nights(), :half_up) }
