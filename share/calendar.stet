// Which of a room's nights can still be had. Seekers are sent this, so it has no prices or names.
import time { DayNumber }
import ./span { Span }

pub type CleaningDays = u8 where it <= 14, "Choose from 0 to 14 days."

// `taken` has the dates of the accepted stays.
pub data Calendar { empty: Span, cleaning_days: CleaningDays, taken: List<Span>, today: DayNumber }

// Why a stay doesn't fit.
pub table Obstacle | label: Str          | explanation: Str {
  outside          | "Outside the dates" | "The room isn't empty for all of those dates."
  passed           | "Check-in passed"   | "That check-in day has already passed."
  taken            | "Dates taken"       | "Some of those nights are already taken by an accepted stay."
  cleaning         | "No time to clean"  | "Those dates are too close to an accepted stay to leave time for cleaning."
}

// Returns what stops the stay from being accepted, or none if it fits.
pub fn Calendar.obstacle_to(self, stay: Span) -> Obstacle? {
  claim (result is none)
    == (max(@today, @empty.start) <= stay.start
      and stay.end <= @empty.end
      and every other in @taken { stay.is_apart_from(other, @cleaning_days) })

  if not @empty.covers(stay) { return :outside }
  if stay.start < @today { return :passed }
  if @taken.all(other => stay.is_apart_from(other, @cleaning_days)) { return none }
  if @taken.all(other => stay.is_apart_from(other, 0)) { :cleaning } else { :taken }
}

pub fn Calendar.has_room_for(self, stay: Span) -> Bool { @obstacle_to(stay) is none }

// The longest stays that fit, in order. Any stay that fits is within one of them.
pub fn Calendar.free_stretches(self) -> List<Span> {
  var stretches = List<Span>()
  for day in @empty.start..@empty.end {
    night = Span { start: day, end: day + 1 }
    if not @has_room_for(night) { continue }
    if stretches.last()?.end == day {
      stretches[stretches.size - 1].end = night.end
    } else {
      stretches.push(night)
    }
  }

  stretches
}
