import test_tabs { css, open_tab }
import server/scenarios { anonymous, wait }
import ../share/span { dates }
import ./account { join_by_form, joined, signed_in }
import ./main { play }
import ./rooms { attic, attic_between, RoomDetails }
import ./plans

test "the board shows the soonest rooms first, and narrows them by words and dates"
    with scenarios, test_tabs {
  play(() => {
    (ann, tab) = (joined("ann"), joined("bo").open_tab("/"))
    expect tab.has_text(css("main"), "There are no rooms on the board yet.")
    _ = ann.send(Server.rooms.post(attic()))
    _ = ann.send(Server.rooms.post(RoomDetails {
      ..attic_between("05-20", "06-10"),
      title: "Loft",
      area: "San José",
    }))

    tab.reload()
    titles = css(".room-card h2")
    expect tab.texts(titles) == ["Loft", "Sunny attic"]
    expect tab.texts(css(".room-card .badge")) == ["21 nights free", "92 nights free"]
    expect tab.is_visible("Jun 1 – Sep 1, 2027") and tab.texts(css(".rent"))[1] == "$900 a month"

    tab.type("Where or what", "jose DESK")
    expect tab.texts(titles) == ["Loft"]
    tab.type("Where or what", "")
    tab.type("Check-out", "2027-06-01")
    expect tab.texts(titles) == ["Loft"]
    tab.type("Check-in", "2027-06-10")
    expect tab.is_visible("Choose a check-out day that's after the check-in.")
    tab.type("Check-out", each("", "2027-06-11"))
    expect tab.texts(titles) == ["Sunny attic"]
  })
}

test "punctuation in a search separates words, and by itself is no search"
    with scenarios, test_tabs {
  play(() => {
    (ann, tab) = (joined("ann"), joined("bo").open_tab("/"))
    _ = ann.send(Server.rooms.post(RoomDetails { ..attic(), description: "It has a balcony." }))
    titles = css(".room-card h2")
    for words in ["Oakland, balcony", "Oakland,balcony", "Oakland,", "balcony!", ","] {
      tab.type("Where or what", words)
      expect tab.texts(titles) == ["Sunny attic"]
    }

    tab.type("Where or what", "Oakland, garden")
    expect tab.texts(titles).is_empty() and tab.has_text(css("main"), "No room matches.")
  })
}

test "an emoji is searched for, but a hyphen or a keyboard's mark only separates words"
    with scenarios {
  play(() => {
    (ann, bo) = (joined("ann"), joined("bo"))
    with_cat =
      ann.send(Server.rooms.post(RoomDetails { ..attic(), description: "Comes with a 🐈." }))
    with_wifi = ann.send(Server.rooms.post(RoomDetails { ..attic(), description: "Has Wi-Fi." }))
    searches: List<(Text, List<Text>)> = [
      ("🐈", [with_cat]),
      ("oakland+🐈", [with_cat]),
      ("wi-fi", [with_wifi]),
      ("fi/wi", [with_wifi]),
      ("wifi", []),
      ("$", [with_cat, with_wifi]),
    ]
    for (words, found) in searches {
      expect bo.send(Server.board.search(Wanted { words }, 1)).listings.map(it => it.id) == found
    }
  })
}

test "an empty board says so to a search for punctuation alone" with scenarios, test_tabs {
  play(() => {
    tab = joined("bo").open_tab("/")
    tab.type("Where or what", ", ")
    expect tab.has_text(css("main"), "There are no rooms on the board yet.")
  })
}

test "each room is on just one page" with scenarios {
  play(() => {
    ann = joined("ann")
    ids = List.filled_by(13, _ => ann.send(Server.rooms.post(attic())))
    pages = [-1, 99].map(page => ann.send(Server.board.search(Wanted {}, page)))
    expect pages.map(found => found.page) == [1, 2]
    expect pages.flat_map(found => found.listings.map(it => it.id)) == ids
  })
}

test "a room leaves the board once its dates have passed, and a visitor never sees it"
    with scenarios {
  play(() => {
    (ann, search) = (joined("ann"), Server.board.search(Wanted {}, 1))
    _ = ann.send(Server.rooms.post(attic_between("02-28", "03-01")))
    expect ann.send(search).total == 1
    expect anonymous().send(search) fails e and e.kind is :signed_out
    wait(3h)
    expect ann.send(search).total == 0
  })
}

test "a visitor is told nothing of a room, even with its id" with scenarios {
  play(() => {
    room = joined("ann").send(Server.rooms.post(attic()))
    expect anonymous().send(Server.board.listing(room)) fails e and e.kind is :signed_out
    expect anonymous().send(Server.rooms.details(room)) fails e and e.kind is :signed_out
    expect anonymous().send(Server.plans.for_room(room)) fails e and e.kind is :signed_out
  })
}

test "a visitor who follows a link to a room sees it once they've joined"
    with scenarios, test_tabs {
  play(() => {
    tab = open_tab("/rooms/{joined("ann").send(Server.rooms.post(attic()))}")
    expect tab.texts(css("h1")) == ["Fill My Empty Summer"]
    join_by_form(tab, "bo")
    expect tab.texts(css("h1")) == ["Sunny attic"]
  })
}

test "staff find each taken-down room by its title, until they lift it" with scenarios, test_tabs {
  play(() => {
    (ann, admin) = (joined("ann"), signed_in("admin"))
    tab = admin.open_tab("/account")
    tab.click("Taken-down rooms")
    expect tab.is_visible("No room is taken down.")

    _ = ann.send(Server.rooms.post(attic()))
    ann.send(Server.rooms.set_listed(ann.send(Server.rooms.post(attic())), false))
    for title in "M l K j I h G f E d C b A".words() {
      admin.send(Server.rooms.take_down(ann.send(Server.rooms.post(RoomDetails {
        ..attic(),
        title,
      }))))
    }

    tab.reload()
    titles = css(".list a")
    expect tab.texts(titles).join(" ") == "A b C d E f G h I j K l"
    tab.click("Next page")
    expect tab.texts(css(".list small")) == ["Oakland · Jun 1 – Sep 1, 2027 · Posted by ann"]
    tab.click("M")
    tab.click("Lift take-down")
    tab.click("Lift it")
    tab.visit("/taken-down?page=2")
    expect tab.texts(titles).join(" ") == "A b C d E f G h I j K l"

    expect ann.send(Server.board.taken_down(1)) fails e and e.kind is :forbidden
    expect not ann.open_tab("/account").is_visible("Taken-down rooms")
  })
}

type Word = oakland | attic | balcony | garden | jose | cat
type Mark = Int where 0 <= it < 48

const marks = "!\"#$%&'()*+,-./:;<=>?@[\\]^_`\{|}~ \t\u{a0}…–—‘’“”«»¿、。،"

table Word.typed(self) -> Str {
  :jose => "JOSÉ"
  :cat  => "🐈"
  else  => @name
}

test "a search finds a room just if it has every word, whatever punctuation is around them" (
  pieces: [(Mark, Word?); 4],
) {
  room = Room {
    tenant_id: "ann",
    title: "Jose's attic",
    area: "Oakland",
    description: "It has a balcony.",
    empty: dates("06-01", "09-01"),
    monthly_rent: 900,
    cleaning_days: 2,
  }

  typed = pieces.map(((mark, word)) => "{marks.chars.list()[mark]}{word?.typed() else ""}").join("")
  expect has_words(room, typed) == not pieces.any(((_, word)) => word is some(:garden | :cat))
}
