// A run of nights, such as a guest's stay or a tenant's time away.
import time { Date, DayNumber }

// `start` is the day of check-in, and `end` the day of check-out, whose night isn't included.
pub data Span { start: DayNumber, end: DayNumber } where start < end

// Returns none unless there's at least one night between the dates.
pub fn Span.between(check_in: Date, check_out: Date) -> Span? {
  (start, end) = (check_in.day_number(), check_out.day_number())
  if start < end { Span { start, end } } else { none }
}

pub fn Span.check_in(self) -> Date { Date.from_day_number(@start) }
pub fn Span.check_out(self) -> Date { Date.from_day_number(@end) }
pub fn Span.nights(self) -> Int { @end - @start }

// A day hasn't passed until it's over in the last time zone, which is twelve hours behind UTC.
pub fn today(now: Moment) -> DayNumber { time.date(now - 12h).day_number() }
