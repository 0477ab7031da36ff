import ./span { dates }

test "whole months cost the monthly rent, however long they are" {
  expect rent_for(dates("06-01", "09-01"), 1_000) == 3_000
  expect rent_for(dates("2028-02-01", "2028-03-01"), 999.99) == 999.99
}

test "part of a month costs its share of that month" {
  // That's 15 of June's 30 nights, and 10 of July's 31.
  expect rent_for(dates("06-16", "07-11"), 930) == 465 + 300
  expect rent_for(dates("12-31", "2028-01-02"), 1_000) == 64.52
}

// 28, 29, 30 and 31 all divide this, so a night's rent is a whole number of such parts of a cent.
const parts_per_cent = 377_580

test "the rent is what its nights add up to, but for rounding each month" (
  start: u16,
  extra_nights: u16,
  monthly_rent: Price,
) {
  stay = Span { start, end: Int(start) + 1 + extra_nights % 366 }
  var exact = 0, months = Set<Text>()
  for night in stay.start..stay.end {
    date = time.Date.from_day_number(night)
    exact += monthly_rent.units * parts_per_cent / date.year_month().last_day().day
    months.add("{date.year_month()}")
  }

  expect (rent_for(stay, monthly_rent).units * parts_per_cent - exact).abs()
    <= months.size * parts_per_cent / 2
}

expect per_night(200, dates("06-01", "06-04")) == 66.67
