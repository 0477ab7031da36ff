import ./span { dates }

test "whole months cost the monthly rent, however long they are" {
  expect rent_for(dates("06-01", "09-01"), 1_000) == 3_000
  expect rent_for(dates("2028-02-01", "2028-03-01"), 999.99) == 999.99
}

test "part of a month costs its share of that month" {
  // That's 15 of June's 30 nights, and 10 of July's 31.
  expect rent_for(dates("06-16", "07-11"), 930) == 465 + 300
  expect rent_for(dates("12-31", "2028-01-02"), 1_000) == 64.52
}

expect per_night(200, dates("06-01", "06-04")) == 66.67
