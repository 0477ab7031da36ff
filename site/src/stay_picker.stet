// A room's months, which show the taken nights and let a seeker pick their own.
import locale
import time { Date, YearMonth }
import ../../share/calendar { Calendar }
import ../../share/span { Span }

table Night | label: Str {
  free      | "free"
  taken     | "taken"
  cleaning  | "kept for cleaning"
  closed    | "not available"
}

fn night_of(calendar: Calendar, day: Date) -> Night {
  match calendar.obstacle_to(Span { start: day.day_number(), end: day.day_number() + 1 }) {
    none => :free
    some(:taken) => :taken
    some(:cleaning) => :cleaning
    some(:outside) | some(:passed) => :closed
  }
}

pub view StayPicker(calendar: Calendar, edit check_in: Date?, edit check_out: Date?) {
  live months =
    calendar.empty.check_in().year_month().through(calendar.empty.check_out().year_month())

  <div class="months">
    for month in @months key month.first_day().day_number() {
      <Month month={month} empty={calendar.empty}>
        view day(date) {
          <DayButton
            date={date}
            calendar={calendar}
            check_in={edit @check_in}
            check_out={edit @check_out}
          />
        }
      </Month>
    }
  </div>
  <ul class="legend">
    <li><i class="night-free"></i>"Free"</li>
    <li><i class="night-taken"></i>"Taken"</li>
    if calendar.cleaning_days > 0 { <li><i class="night-cleaning"></i>"Kept for cleaning"</li> }
  </ul>
}

// Weeks after the one in which the tenant is back are left out.
view Month(month: YearMonth, empty: Span, day: view(Date)) {
  live blanks = column_of(month.first_day())
  live last_shown = empty.end + 6 - column_of(empty.check_out())

  <div>
    <h3>{locale.date(month.first_day(), :month_and_year)}</h3>
    <div class="days">
      for column in 0..7 {
        <small aria-hidden="true">
          {locale.weekday_name((locale.first_weekday() + column - 1) % 7 + 1, short: true)}
        </small>
      }
      for _column in 0..@blanks { <span></span> }
      for date in month.first_day().through(month.last_day()) key date.day {
        if date.day_number() <= @last_shown { day(date) }
      }
    </div>
  </div>
}

fn column_of(date: Date) -> Int { (date.weekday() - locale.first_weekday()).floor_mod(7) }

// The first press picks the check-in and the second the check-out, whose own night needn't be free.
view DayButton(date: Date, calendar: Calendar, edit check_in: Date?, edit check_out: Date?) {
  live night = night_of(calendar, date)
  live ends_stay = @check_out is none
    and @check_in is some(from)
    and Span.between(from, date) is some(stay)
    and calendar.has_room_for(stay)
  live label = if @ends_stay and @night is not :free { "check-out only" } else { @night.label }
  live is_between = @check_in is some(from) and @check_out is some(to) and from < date < to

  <button
    type="button"
    class="plain night-{@night.name}"
    class.is-between={@is_between}
    aria-label="{locale.date(date, :long)}, {@label}"
    aria-pressed={@check_in == date or @check_out == date}
    disabled={@night is not :free and not @ends_stay}
    on.click={
      if @ends_stay {
        @check_out = date
      } else {
        @check_in = date
        @check_out = none
      }
    }
  >
    "{date.day}"
  </button>
}
