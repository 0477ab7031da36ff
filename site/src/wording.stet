// How the screens write money, dates and the like.
import locale
import ../../share/calendar { Calendar }
import ../../share/money { Dollars }
import ../../share/span { Span }
import ../../src/plans { PlannedOffer }
import ../../src/state { Status }

// Whole amounts go without their cents.
pub fn dollars(amount: Dollars) -> Text {
  locale.money(amount, "USD", decimals: if amount.units % 100 == 0 { 0 } else { 2 })
}

pub fn dollars_and_cents(amount: Dollars) -> Text { locale.money(amount, "USD") }

// This gives the years only if they differ, where a year-long stay could pass for one night.
pub fn dates(span: Span) -> Text {
  if span.check_in().year != span.check_out().year { return dates_with_year(span) }
  "{locale.date(span.check_in(), :month_and_day)} – {locale.date(span.check_out(), :month_and_day)}"
}

pub fn dates_with_year(span: Span) -> Text {
  (from, to) = (span.check_in(), span.check_out())
  "{locale.date(from, if from.year == to.year { :month_and_day } else { :medium })} – {locale.date(to)}"
}

pub fn price_and_dates(price: Dollars, stay: Span) -> Text { "{dollars(price)} for {dates(stay)}" }

// Names an offer to its tenant, as in "Ed's $920 for Aug 9 – Sep 1".
pub fn whose_offer(offer: PlannedOffer) -> Text {
  "{offer.seeker_name}'s {price_and_dates(offer.deal.price, offer.deal.stay)}"
}

pub fn free_dates(calendar: Calendar) -> Text {
  stretches = calendar.free_stretches()
  if stretches.is_empty() { "None left" } else { locale.list(stretches.map(dates)) }
}

pub fn nights(count: Int) -> Text { count.with_noun("night", "nights") }

pub fn cleaning(days: Int) -> Text {
  if days == 0 { return "No cleaning days between guests" }
  "{days.with_noun("cleaning day", "cleaning days")} between guests"
}

pub table status(of: Status) -> Str {
  :waiting   => "Waiting"
  :accepted  => "Accepted"
  :declined  => "Declined"
  :withdrawn => "Withdrawn"
  :canceled  => "Canceled"
}
