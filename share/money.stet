// Amounts of money, and the rent for a run of nights.
import time
import ./span { Span }

pub type Dollars = Decimal(2)
pub type Price = Dollars where 1 <= it <= 1_000_000, "Enter an amount from $1 to $1,000,000."

// Each night costs its share of its own month, so a whole month always costs the monthly rent.
pub fn rent_for(span: Span, monthly_rent: Price) -> Dollars {
  claim result.units == span.months().sum(part => share_in_cents(part, monthly_rent))

  // A plan's chart divides by the rent.
  claim result > 0

  // Rounding never leaves a tenant a cent short of what they really pay for whole months.
  claim if span.check_in().day == 1 and span.check_out().day == 1 {
    result.units == monthly_rent.units * span.months().size
  }

  parts = span.months()
  proof if span.check_in().day == 1 and span.check_out().day == 1 {
    whole_months_add_up(parts, monthly_rent)
  }

  prove every part in parts { share_in_cents(part, monthly_rent) >= 1 }
  parts.sum(part => share_of_month(part, monthly_rent))
}

fn share_of_month(part: Span, monthly_rent: Price) -> Dollars {
  claim result.units == share_in_cents(part, monthly_rent)

  first = part.check_in()
  (monthly_rent * part.nights()).div(time.days_in_month(first.year, first.month), :half_up)
}

pub fn per_night(total: Dollars, span: Span) -> Dollars {
  // It's right to the nearest cent.
  claim 2 * (result.units * span.nights() - total.units).abs() <= span.nights()

  total.div(span.nights(), :half_up)
}

// The rent times the nights, over the days in that month, to the nearest cent. A half rounds up.
spec fn share_in_cents(part: Span, monthly_rent: Price) -> Int {
  first = time.date_of_epoch_day(part.start)
  days = time.month_length(first.year, first.month)
  (2 * monthly_rent.units * part.nights() + days) / (2 * days)
}

proof fn whole_months_add_up(parts: [Span], monthly_rent: Price) {
  require every part in parts {
    part.is_within_a_month() and part.check_in().day == 1 and part.check_out().day == 1
  }

  claim parts.sum(part => share_in_cents(part, monthly_rent)) == monthly_rent.units * parts.size

  if parts.first() is some(first) {
    first.is_a_whole_month()
    whole_months_add_up(parts[1..], monthly_rent)
  }
}
