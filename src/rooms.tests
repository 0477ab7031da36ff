import test_tabs { css }
import server/scenarios { anonymous, becomes_true, kill, start, wait }
import ../share/span { day }
import ./account { joined, signed_in }
import ./board { Wanted }
import ./decisions { accepting, declining }
import ./main { play, skip_to }
import ./offers { ann_and_attic, offering }
import ./people { invited }
import ./plan_screen { Figures, figures, open_plan }
import ./roles
import ./summers { BusySummer, QuietSummer, busy_summer, quiet_summer }

// The room that most scenes use. Its rent for the summer is $2,700.
pub fn attic() -> RoomDetails {
  RoomDetails {
    title: "Sunny attic",
    area: "Oakland",
    description: "A desk and a skylight.",
    leaving: day("06-01"),
    returning: day("09-01"),
    monthly_rent: 900,
    cleaning_days: 2,
  }
}

pub fn attic_between(leaving: Str, returning: Str) -> RoomDetails {
  RoomDetails { ..attic(), leaving: day(leaving), returning: day(returning) }
}

test "a tenant posts a room, and is told of their mistakes first" with scenarios, test_tabs {
  play(() => {
    tab = joined("ann").open_tab("/my-rooms/new")
    tab.type("Title", "Sunny attic")
    tab.type("Neighborhood and city", "Oakland")
    tab.type("Empty from", "2027-06-01")
    tab.type("Back on", "2027-05-01")
    tab.type("Monthly rent ($)", "0")
    tab.click("Post my room")
    expect tab.is_visible("Enter an amount from $1 to $1,000,000.")
    tab.type("Monthly rent ($)", "900")
    tab.click("Post my room")
    expect tab.is_visible("Choose a day after you leave.")
    tab.type("Back on", "2027-09-01")
    tab.click("Post my room")
    expect tab.texts(css("h1")) == ["Sunny attic"]
    expect tab.is_visible("Jun 1 – Sep 1, 2027 · 1 cleaning day between guests")
  })
}

test "a room's dates can't be past, years away or over a year long" with scenarios {
  play(() => {
    ann = joined("ann")
    for (leaving, returning, reason) in [
      ("02-27", "09-01", "already passed"),
      ("2029-03-01", "2029-04-01", "next two years"),
      ("06-01", "2028-06-02", "up to a year"),
    ] {
      expect ann.send(Server.rooms.post(attic_between(leaving, returning))) fails e
        and e.message.contains(reason)
    }

    _ = ann.send(Server.rooms.post(attic_between("02-28", "2028-02-29")))
    expect anonymous().send(Server.rooms.post(attic())) fails e and e.kind is :signed_out
  })
}

test "a room is posted once, even if it's sent again after the server is killed" with scenarios {
  play(() => {
    ann = joined("ann")
    same_call = ann.with_header("idempotency-key", "k1")
    id = same_call.send(Server.rooms.post(attic()))
    kill()
    start([])
    expect same_call.send(Server.rooms.post(attic())) == id
    expect ann.send(Server.rooms.mine()).size == 1
  })
}

test "an edit changes the suggestion, but can't squeeze the accepted stays"
    with scenarios, test_tabs {
  play(() => {
    BusySummer { ann, room, cy_offer, di_offer, ed_offer, .. } = busy_summer()
    for deal in [cy_offer, di_offer] { ann.send(accepting(deal)) }
    tab = open_plan(ann, room)
    tab.click("Edit")
    tab.type("Cleaning days", "3")
    tab.click("Save")
    expect tab.is_visible("You've accepted stays that are closer together than that.")
    tab.type("Cleaning days", "2")
    tab.type("Back on", "2027-08-06")
    tab.click("Save")
    expect tab.is_visible("You've accepted a stay that's outside those dates.")

    tab.type("Back on", "2027-08-07")
    tab.type("Monthly rent ($)", "930")
    tab.click("Save")
    expect figures(tab) == Figures {
      rent: "$2,040",
      accepted: "$1,530",
      uncovered: "$510",
      best_total: "$1,530",
      at_best: :uncovered("$510"),
    }

    expect ann.send(accepting(ed_offer)) fails e and e.message.contains("isn't empty")
  })
}

test "a booked room keeps its title and area until the stay is over" with scenarios, test_tabs {
  play(() => {
    QuietSummer { ann, room, al_offer, bo_offer, .. } = quiet_summer()
    (posted, tab) = (ann.send(Server.rooms.details(room)), ann.open_tab("/my-rooms/{room}/edit"))
    why = "those can't change until every accepted stay is over"
    expect not tab.has_text(css("form"), why)
    ann.send(accepting(bo_offer))
    ann.send(declining(al_offer))
    wait(each(0s, 15s))  // The form may or may not have heard of that.
    tab.type("Neighborhood and city", "Fresno")
    tab.type("Monthly rent ($)", "950")
    tab.click("Save")
    expect ann.send(Server.rooms.details(room)) == posted
    expect tab.has_text(css("form"), "A guest has booked this room, so this has to stay “Oakland”.")
    expect becomes_true(15s, () => tab.has_text(css("form"), why))

    tab.type("Neighborhood and city", "Oakland")
    tab.click("Save")
    dearer = RoomDetails { ..posted, monthly_rent: 950 }
    expect ann.send(Server.rooms.details(room)) == dearer

    other = each(RoomDetails { ..dearer, area: "Fresno" }, RoomDetails { ..dearer, title: "Tent" })
    changing = Server.rooms.update(room, Edit.of(dearer, other))
    skip_to("07-01", 11h + 59m)
    expect signed_in("ann").send(changing) fails e and e.message.contains("has booked")
    skip_to("07-01", 12h)
    expect signed_in("ann").send(changing) == other
    expect not signed_in("ann").open_tab("/my-rooms/{room}/edit").has_text(css("form"), why)
  })
}

test "a room keeps its area, but not its title, until no offer is waiting"
    with scenarios, test_tabs {
  play(() => {
    BusySummer { ann, room, all_offers, .. } = busy_summer()
    tab = ann.open_tab("/my-rooms/{room}/edit")
    tab.type("Neighborhood and city", "Fresno")
    tab.type("Monthly rent ($)", "950")
    tab.click("Save")
    expect tab.is_visible("This has to stay “Oakland” while the room has an offer waiting.")
    expect ann.send(Server.rooms.details(room)) == attic()

    loft = RoomDetails { ..attic(), title: "Loft" }
    expect ann.send(Server.rooms.update(room, Edit.of(attic(), loft))) == loft
    moving = Server.rooms.update(room, Edit.of(loft, RoomDetails { ..loft, area: "Fresno" }))
    for deal in all_offers {
      expect ann.send(moving) fails e and e.message.contains("an offer waiting")
      ann.send(declining(deal))
    }

    expect ann.send(moving).area == "Fresno"
  })
}

test "a waiting offer fixes the area even once its check-in has passed" with scenarios {
  play(() => {
    room = busy_summer().room
    skip_to("08-20", 0s)
    moving = Server.rooms.update(room, Edit.of(attic(), RoomDetails { ..attic(), area: "Fresno" }))
    expect signed_in("ann").send(moving) fails e and e.message.contains("an offer waiting")
  })
}

test "a tenant can edit after they've left, but not over a newer edit" with scenarios {
  play(() => {
    (ann, posted) = (joined("ann"), attic_between("02-28", "04-01"))
    id = ann.send(Server.rooms.post(posted))
    wait(3h)
    longer = Server.rooms.update(id, Edit.of(posted, attic_between("02-28", "05-01")))
    expect joined("bo").send(longer) fails e and e.kind is :not_found
    _ = ann.send(longer)
    stale = Server.rooms.update(id, Edit.of(posted, attic_between("02-28", "03-20")))
    expect ann.send(stale) fails e and e.code == "changed_elsewhere"
  })
}

test "a room that's off the board keeps its offers, but gets no more" with scenarios, test_tabs {
  play(() => {
    BusySummer { ann, room, bo, cy_offer, .. } = busy_summer()
    gus = joined("Gus")
    tab = open_plan(ann, room)
    tab.click("Take off the board")
    expect not gus.open_tab("/").is_visible("Sunny attic")
    expect gus.open_tab("/rooms/{room}").is_visible("That room isn't on the board.")
    expect bo.open_tab("/rooms/{room}").has_text(css("main"), "isn't taking offers")
    expect bo.send(offering(room, "07-01", "07-05", 99)) fails e and e.message.contains("no longer")
    expect bo.send(Server.rooms.set_listed(room, true)) fails e and e.kind is :not_found

    // Cy's stay rules out Bo's and Flo's.
    ann.send(accepting(cy_offer))
    expect ann.open_tab("/my-rooms").texts(css(".badge"))
      == ["67 nights free", "2 open offers", "Off the board"]
    tab.click("Put back on the board")
    expect gus.open_tab("/").is_visible("Sunny attic")
  })
}

test "only staff can take someone else's room off the board" with scenarios, test_tabs {
  play(() => {
    ((_, room), bo, (clerk, _)) = (ann_and_attic(), joined("bo"), invited("clerk", :staff))
    expect not bo.open_tab("/rooms/{room}").is_visible("Take down")
    expect bo.send(Server.rooms.take_down(room)) fails e and e.kind is :forbidden
    tab = clerk.open_tab("/rooms/{room}")
    tab.click("Take down")
    tab.click("Take it down")
    expect not bo.open_tab("/").is_visible("Sunny attic")
  })
}

test "a tenant can't put back a room that staff took down, even after editing it" with scenarios {
  play(() => {
    (ann, room) = ann_and_attic()
    signed_in("admin").send(Server.rooms.take_down(room))
    if each(false, true) {
      _ = ann.send(Server.rooms.update(room, Edit.of(attic(), attic_between("06-02", "09-05"))))
      ann.send(Server.rooms.set_listed(room, false))
      kill()
      start([])
    }

    expect ann.send(Server.rooms.set_listed(room, true)) fails e
      and e.message.contains("Staff took this room down")
    expect ann.send(Server.board.search(Wanted {}, 1)).total == 0
  })
}

test "a take-down shows on the plan and on waiting offers, and ends when staff lift it"
    with scenarios, test_tabs {
  play(() => {
    QuietSummer { ann, room, al, bo, bo_offer, .. } = quiet_summer()
    if each(false, true) { ann.send(Server.rooms.set_listed(room, false)) }
    (admin, search) = (signed_in("admin"), Server.board.search(Wanted {}, 1))
    office = admin.open_tab("/rooms/{room}")
    expect not office.is_visible("Lift take-down")
    office.click("Take down")
    office.click("Take it down")
    expect not office.is_visible("Take down")

    ann.send(accepting(bo_offer))  // This rules out Al's offer, which is still waiting.
    (plan, waiting) = (open_plan(ann, room), al.open_tab("/rooms/{room}"))
    notice = "Staff took this room down"
    expect plan.has_text(css("main"), notice) and not plan.is_visible("Put back on the board")
    expect waiting.has_text(css(".offer-card"), notice) and not waiting.is_visible("Lift take-down")
    expect not bo.open_tab("/my-offers").has_text(css(".offer-card"), notice)
    expect ann.open_tab("/my-rooms").is_visible("Taken down by staff")
    expect joined("cy").send(Server.board.listing(room)) fails e and e.kind is :not_found

    office.click("Lift take-down")
    office.click("Lift it")
    expect ann.send(search).total == 0
    for tab in [copy plan, copy waiting] {
      tab.reload()
      expect not tab.has_text(css("main"), notice)
    }

    plan.click("Put back on the board")
    expect ann.send(search).total == 1
    admin.send(Server.rooms.lift_take_down(room))  // as from an old screen
    expect ann.send(search).total == 1
  })
}

test "a tenant can't lift their own take-down, whatever their role" with scenarios, test_tabs {
  play(() => {
    (ann, _) = invited("ann", each(roles.Role.all))
    room = ann.send(Server.rooms.post(attic()))
    signed_in("admin").send(Server.rooms.take_down(room))
    expect ann.send(Server.rooms.lift_take_down(room)) fails e and e.kind is :forbidden
    expect not ann.open_tab("/rooms/{room}").is_visible("Lift take-down")
  })
}

test "one account can't flood the board, by posting or by giving old rooms new dates"
    with scenarios {
  play(() => {
    (ann, short) = (joined("ann"), attic_between("02-28", "03-01"))
    first = ann.send(Server.rooms.post(short))
    others = List.filled_by(19, _ => ann.send(Server.rooms.post(attic())))
    ann.send(Server.rooms.set_listed(others[0], false))
    expect ann.send(Server.rooms.post(attic())) fails e and e.message.contains("20 rooms")
    expect joined("bo").send(Server.rooms.post(attic())) succeeds

    wait(3h)  // The first room's dates are now over.
    expect ann.send(Server.rooms.post(attic())) succeeds
    expect ann.send(Server.rooms.update(first, Edit.of(short, attic()))) fails e
      and e.message.contains("20 rooms")
    later = attic_between("09-01", "10-01")
    expect ann.send(Server.rooms.update(others[0], Edit.of(attic(), later))) succeeds
  })
}
