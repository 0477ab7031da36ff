// Why the offers that a plan marks are as good as the planner's set, which is in another order.
part of plans

proof fn marks_are_the_best_set(planned: [PlannedOffer], best: [Bid], gap: u8) {
  require planned.all_distinct(it => it.deal.id) and planner.are_apart(best, gap)
  require every it in planned { (it.standing is :suggested) == best.has(as_bid(it.deal)) }
  require every bid in best {
    any it in planned { as_bid(it.deal) == bid }
  }

  claim every bid in marked_suggested(planned) { best.has(bid) }
  claim planner.are_apart(marked_suggested(planned), gap)
  claim planner.income(marked_suggested(planned)) == planner.income(best)

  same_income(marked_suggested(planned), best)
}

proof fn same_income(a: [Bid], b: [Bid]) {
  require a.all_distinct(it => it) and b.all_distinct(it => it)
  require (every bid in a { b.has(bid) }) and every bid in b { a.has(bid) }
  claim planner.income(a) == planner.income(b)
  decreases a.size

  if a.first() is some(first) and b.find(first) is some(at) { same_income(a[1..], b.without(at)) }
}

proof fn accepted_total(planned: [PlannedOffer]) {
  require every it in planned { (it.standing is :accepted) == (it.deal.status is :accepted) }
  claim planned.filter(it => it.standing is :accepted).sum(it => it.deal.price.units)
    == planner.income(with_status(planned, :accepted))
}

proof fn tips_are_true(planned: [PlannedOffer], calendar: Calendar, outlook: Outlook) {
  require outlook.is_true_of(calendar, with_status(planned, :waiting))
  require every it in planned {
    has_true_tip(it, calendar, outlook, planner.income(marked_suggested(planned)))
  }

  claim has_true_tips(planned, calendar)
}
