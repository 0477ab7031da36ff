// The parts of a drawing that runs from left to right across a room's empty dates.
import locale
import ../../share/calendar { Calendar }
import ../../share/span { Span }
import ./wording

pub fn percent(part: Int, whole: Int) -> F64 { (F64(part) * 10_000.0 / F64(whole)).round() / 100.0 }

// A box that lies over `span`, in a track that stands for all of `axis`.
pub view Stretch(span: Span, axis: Span, children: view(), ...div) {
  <div
    class="stretch"
    style.left="{percent(span.start - axis.start, axis.nights())}%"
    style.width="{percent(span.nights(), axis.nights())}%"
    ...
  >
    children()
  </div>
}

pub view MonthAxis(axis: Span) {
  <div class="track month-axis" aria-hidden="true">
    for month in axis.months() key month.start {
      <Stretch span={month} axis={axis}>
        <span>{locale.month_name(month.check_in().month, short: true)}</span>
      </Stretch>
    }
  </div>
}

// A thin bar that shows which nights are free.
pub view FreeNights(calendar: Calendar) {
  <div role="img" aria-label="Free dates: {wording.free_dates(calendar)}">
    <div class="track free-nights">
      for free in calendar.free_stretches() key free.start {
        <Stretch span={free} axis={calendar.empty}/>
      }
    </div>
    <MonthAxis axis={calendar.empty}/>
  </div>
}
