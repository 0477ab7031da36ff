// Facts about the calendar, for the proof of `Span.months`.
part of span

spec fn number_of(month: YearMonth) -> Int { Int(month.year) * 12 + month.month }
spec fn start_of(month: YearMonth) -> Int { time.epoch_day(month.first_day()) }

spec fn end_of(month: YearMonth) -> Int {
  start_of(month) + time.month_length(month.year, month.month)
}

proof fn date_is_in_its_month(date: Date) {
  claim time.epoch_day(date) == start_of(date.year_month()) + date.day - 1
  claim time.epoch_day(date) < end_of(date.year_month())
}

proof fn day_of_month(month: YearMonth, day: Int) {
  spec date = time.date_of_epoch_day(day)
  claim if start_of(month) <= day < end_of(month) {
    date.year_month() == month and date.day == day - start_of(month) + 1
  }

  if start_of(month) <= day < end_of(month) {
    same = Date { year: month.year, month: month.month, day: day - start_of(month) + 1 }
    date_is_in_its_month(same)
  }
}

proof fn months_adjoin(month: YearMonth, next: YearMonth) {
  require number_of(next) == number_of(month) + 1
  claim start_of(next) == end_of(month)

  time.year_length(month.year)
}

proof fn months_adjoin_between(first: Date, last: Date, months: [YearMonth]) {
  require months.first() == first.year_month() and months.last() == last.year_month()
  require every i, month in months { number_of(month) == number_of(first.year_month()) + i }
  claim start_of(first.year_month()) <= time.epoch_day(first)
    and time.epoch_day(last) < end_of(last.year_month())
  claim every month in months {
    start_of(month) <= time.epoch_day(last) and time.epoch_day(first) < end_of(month)
  }

  claim every i in 1..months.size { start_of(months[i]) == end_of(months[i - 1]) }

  prove every i in 1..months.size { start_of(months[i]) == end_of(months[i - 1]) } by {
    months_adjoin(months[i - 1], months[i])
  }
}
