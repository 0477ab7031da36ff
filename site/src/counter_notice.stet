// An open counter, as both sides see it beside its offer.
import ../../src/counters { CounterProposal, CounterWithFit }
import ../../src/offers { Deal }
import ./wording { dollars }

// The children are the buttons.
pub view CounterNotice(heading: Str, counter: CounterWithFit, deal: Deal, children: view()) {
  live proposal = counter.proposal

  <div class="counter">
    <small>{heading}</small>
    <strong>{wording.price_and_dates(@proposal.price, @proposal.stay)}</strong>
    <ul>
      for difference in differences(deal, @proposal) { <li>{difference}</li> }
    </ul>
    if not @proposal.note.is_blank() { <p class="note muted">{@proposal.note}</p> }
    if counter.obstacle is some(obstacle) {
      <p class="danger">"This doesn't fit now. {obstacle.explanation}"</p>
    }
    <div class="answers">children()</div>
  </div>
}

fn differences(deal: Deal, proposal: CounterProposal) -> List<Text> {
  (was, now) = (deal.stay, proposal.stay)
  var lines = List<Text>()
  if now == was { lines.push("Same dates") }
  if now.start != was.start { lines.push("Check-in {shift(now.start - was.start)}") }
  if now.end != was.end { lines.push("Check-out {shift(now.end - was.end)}") }
  if now.nights() != was.nights() {
    lines.push("{wording.nights(now.nights())} instead of {was.nights()}")
  }

  if proposal.price == deal.price { lines.push("Same price") }
  if proposal.price > deal.price { lines.push("{dollars(proposal.price - deal.price)} more") }
  if proposal.price < deal.price { lines.push("{dollars(deal.price - proposal.price)} less") }
  lines
}

fn shift(days: Int) -> Text {
  "{days.abs().with_noun("day", "days")} {if days > 0 { "later" } else { "earlier" }}"
}
