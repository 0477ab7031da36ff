// Which of a room's nights can still be had. Seekers are sent this, so it has no prices or names.
import time { DayNumber }
import ./span { Span }

pub type CleaningDays = u8 where it <= 14, "Choose from 0 to 14 days."

// `taken` has the dates of the accepted stays.
pub data Calendar { empty: Span, cleaning_days: CleaningDays, taken: List<Span>, today: DayNumber }

// Why a stay doesn't fit.
pub table Obstacle | label: Str          | explanation: Str {
  outside          | "Outside the dates" | "The room isn't empty for all of those dates."
  passed           | "Check-in passed"   | "That check-in day has already passed."
  taken            | "Dates taken"       | "Some of those nights are already taken by an accepted stay."
  cleaning         | "No time to clean"  | "Those dates are too close to an accepted stay to leave time for cleaning."
}

// Returns what stops the stay from being accepted, or none if it fits.
pub fn Calendar.obstacle_to(self, stay: Span) -> Obstacle? {
  claim (result is none)
    == (max(@today, @empty.start) <= stay.start
      and stay.end <= @empty.end
      and every other in @taken { stay.is_apart_from(other, @cleaning_days) })

  // The reason that's given is true.
  spec overlaps = any other in @taken { other.start < stay.end and stay.start < other.end }
  claim match result {
    some(:outside) => stay.start < @empty.start or @empty.end < stay.end
    some(:passed) => stay.start < @today
    some(:taken) => overlaps
    some(:cleaning) => not overlaps
      and any other in @taken { not stay.is_apart_from(other, @cleaning_days) }
    none => true
  }

  if not @empty.covers(stay) { return :outside }
  if stay.start < @today { return :passed }
  if @taken.all(other => stay.is_apart_from(other, @cleaning_days)) { return none }
  if @taken.all(other => stay.is_apart_from(other, 0)) { :cleaning } else { :taken }
}

pub fn Calendar.has_room_for(self, stay: Span) -> Bool { @obstacle_to(stay) is none }

// Whether there's an accepted stay that isn't over.
pub fn Calendar.is_booked(self) -> Bool { @taken.any(stay => not stay.is_over(@today)) }

// The longest stays that fit, in order. Any stay that fits is within one of them.
pub fn Calendar.free_stretches(self) -> List<Span> {
  claim every stay: Span {
    @has_room_for(stay) == any free in result { free.covers(stay) }
  }

  claim are_in_order(result)

  var stretches = List<Span>()
  for day in @empty.start..@empty.end {
    invariant every free in stretches { free.end <= day and @has_room_for(free) }
    invariant are_in_order(stretches)
    invariant every stay: Span {
      if stay.end <= day and @has_room_for(stay) {
        any free in stretches { free.covers(stay) }
      }
    }

    night = Span { start: day, end: day + 1 }
    if not @has_room_for(night) { continue }

    // A longer stay that ends with this night was within the last stretch until now.
    prove every stay: Span {
      if stay.start < day and stay.end == day + 1 and @has_room_for(stay) {
        stretches.last() is some(last) and last.start <= stay.start and last.end == day
      }
    } by {
      prove @has_room_for(Span { start: stay.start, end: day })
    }

    if stretches.last()?.end == day {
      stretches[stretches.size - 1].end = night.end
    } else {
      stretches.push(night)
    }
  }

  stretches
}

// Each ends before the next begins, so no night is counted twice and no two could be joined.
spec fn are_in_order(spans: [Span]) -> Bool {
  every i, later in spans {
    every j in 0..i { spans[j].end < later.start }
  }
}
