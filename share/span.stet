// A run of nights, such as a guest's stay or a tenant's time away.
part proofs/span

import time { Date, DayNumber, YearMonth }

// `start` is the day of check-in, and `end` the day of check-out, whose night isn't included.
pub data Span { start: DayNumber, end: DayNumber } where start < end

// Returns none unless there's at least one night between the dates.
pub fn Span.between(check_in: Date, check_out: Date) -> Span? {
  claim (result is none) == (check_out <= check_in)
  claim if result is some(span) {
    span.check_in() == check_in and span.check_out() == check_out
  }

  (start, end) = (check_in.day_number(), check_out.day_number())
  if start < end { Span { start, end } } else { none }
}

pub fn Span.check_in(self) -> Date { Date.from_day_number(@start) }
pub fn Span.check_out(self) -> Date { Date.from_day_number(@end) }
pub fn Span.nights(self) -> Int { @end - @start }
pub fn Span.has_begun(self, day: DayNumber) -> Bool { @start <= day }
pub fn Span.is_over(self, day: DayNumber) -> Bool { @end <= day }

// The moment from which `has_begun` is true of today, and so a guest can't cancel.
pub fn Span.begins_at(self) -> Moment { @check_in().start_of_day() + 12h }

// Splits the span wherever a month begins.
pub fn Span.months(self) -> List<Span> {
  // The parts have each night once, and only the first of a month begins a new one.
  claim result.first()?.start == @start and result.last()?.end == @end
  claim every i in 1..result.size {
    result[i].start == result[i - 1].end and result[i].check_in().day == 1
  }

  claim every part in result { part.is_within_a_month() }

  last_night = Date.from_day_number(@end - 1)
  touched = @check_in().year_month().through(last_night.year_month())

  // `through` counts up by one month at a time.
  prove touched.size == number_of(last_night.year_month()) - number_of(@check_in().year_month()) + 1
    and touched.size > 0
  proof months_adjoin_between(@check_in(), last_night, touched)
  touched.map(month => @part_in(month))
}

fn Span.part_in(self, month: YearMonth) -> Span {
  claim result.start == max(@start, start_of(month)) and result.end == min(@end, end_of(month))
  claim result.is_within_a_month()
  claim if result.start == start_of(month) { result.check_in().day == 1 }

  Span {
    start: max(@start, month.first_day().day_number()),
    end: min(@end, month.last_day().day_number() + 1),
  }
}

pub spec fn Span.is_within_a_month(self) -> Bool {
  first = time.date_of_epoch_day(@start)
  first.day + @nights() - 1 <= time.month_length(first.year, first.month)
}

pub proof fn Span.is_a_whole_month(self) {
  require @is_within_a_month() and @check_in().day == 1 and @check_out().day == 1
  claim @nights() == time.month_length(@check_in().year, @check_in().month)

  day_of_month(@check_in().year_month(), @end)
}

pub fn Span.covers(self, other: Span) -> Bool {
  claim result == every night in other.start..other.end { @start <= night < @end }

  @start <= other.start and other.end <= @end
}

// Whether the two have at least `gap` empty nights between them.
pub fn Span.is_apart_from(self, other: Span, gap: u8) -> Bool {
  // The rules and the code both rest on this function, so these say what it means in other words.
  claim result == (max(@start, other.start) - min(@end, other.end) >= gap)
  claim if result {
    every night in @start..@end { not (other.start <= night < other.end) }
  }

  @end + gap <= other.start or other.end + gap <= @start
}

// A day hasn't passed until it's over in the last time zone, which is twelve hours behind UTC.
pub fn today(now: Moment) -> DayNumber {
  spec hours = now.ms().floor_div(3_600_000)  // since day 0 began in UTC
  claim every day: DayNumber {
    if day * 24 + 12 <= hours < (day + 1) * 24 + 12 { result == day }
  }

  time.date(now - 12h).day_number()
}
