import messages
import time

with Intl = messages.English {}

test "no two stays with the same check-in read alike" {
  start = (time.Date.parse(each("2027-06-01", "2028-01-01", "2028-12-31")) else never).day_number()
  texts = List.filled_by(366, i => dates(Span { start, end: start + i + 1 }))
  expect Set.of(texts).size == 366
}
