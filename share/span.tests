// Tests write a date in 2027, which is when scenes play, as "06-01".
pub fn day(text: Str) -> Date {
  Date.parse(text) else Date.parse("2027-{text}") else panic("that isn't a date")
}

pub fn dates(check_in: Str, check_out: Str) -> Span {
  Span.between(day(check_in), day(check_out)) else panic("those dates have no night between them")
}

test "a span counts its nights, and has at least one" {
  expect dates("06-28", "07-03").nights() == 5
  expect Span.between(day("06-02"), day(each("06-01", "06-02"))) is none
}

test "a day passes once it's over everywhere" {
  noon = day("06-02").start_of_day() + 12h
  expect today(noon - 1ms) == day("06-01").day_number()
  expect today(noon) == day("06-02").day_number()
}

test "a span splits into months, and checking out on the 1st adds none" {
  expect dates("06-28", "08-01").months() == [dates("06-28", "07-01"), dates("07-01", "08-01")]
}

test "a stay begins at the moment when its check-in becomes today" {
  stay = dates("06-02", "06-05")
  expect stay.has_begun(today(stay.begins_at()))
    and not stay.has_begun(today(stay.begins_at() - 1ms))
}
