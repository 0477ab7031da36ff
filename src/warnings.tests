// What one side of a stay is told when staff disable the other.
import test_tabs { css }
import server/scenarios { becomes_true, checkpoint, kill, set_peer, start, wait }
import ./account { joined, signed_in }
import ./counters { agreeing, countered_flo }
import ./decisions { accepting, canceling, declining, undoing }
import ./disabling { set_disabled }
import ./mailbox { Mail, held_up_mail, mail_from, mail_since, only_mail_to }
import ./main { play, skip_to }
import ./offers { Deal, newest_deal, offering }
import ./plan_screen { figures, open_plan }
import ./rooms { attic_between }
import ./summers { BusySummer, busy_summer }

with scenarios, test_tabs

const hold_payment = "Staff have disabled ann's account. Hold any payment for this stay."

test "a guest is told to hold their payment for as long as their tenant is disabled" {
  play(() => {
    BusySummer { ann, room, cy, cy_offer, .. } = busy_summer()
    ann.send(accepting(cy_offer))
    tab = cy.open_tab(each("/my-offers", "/rooms/{room}"))
    wait(15s)
    (as_it_was, since) = (tab.texts(css(".offer-card")), checkpoint())
    expect as_it_was[0].contains("Settle the keys and the payment with ann: ann@example.com")

    set_disabled("ann", true)
    wait(15s)
    expect not tab.has_text(css("main"), "Settle")
    expect tab.texts(css(".offer-card :is(.badge, .warning, .contact)"))
      == ["Accepted", hold_payment, "ann@example.com"]
    expect only_mail_to("Cy", mail_since(since)) == [
      "Your tenant's account was disabled.",
      "Sunny attic",
      "June 1, 2027 to June 24, 2027",
      "Hold any payment for this stay.",
      "https://app.example/my-offers",
    ]

    set_disabled("ann", false)
    expect becomes_true(15s, () => tab.texts(css(".offer-card")) == as_it_was)
  })
}

test "a tenant is warned once of a disabled guest, and not of one who had canceled" {
  play(() => {
    BusySummer { ann, room, ed, cy_offer, ed_offer, .. } = busy_summer()
    for deal in [cy_offer, ed_offer] { ann.send(accepting(deal)) }
    ed.send(canceling(ed_offer))
    wait(15s)
    since = checkpoint()
    for name in ["Cy", "Ed", "Cy"] {
      set_disabled(name, true)
      wait(15s)
    }

    expect only_mail_to("ann", mail_since(since)) == [
      "Your guest's account was disabled.",
      "Sunny attic",
      "June 1, 2027 to June 24, 2027",
      "https://app.example/my-rooms/{room}",
    ]
    tab = open_plan(ann, room)
    expect tab.texts(css("td .warning")) == ["Staff have disabled Cy's account."]
    expect tab.texts(css("tr:has(.warning) :is(.guest, .contact, .badge)"))
      == ["Cy", "Cy@example.com", "Accepted"]
    expect figures(tab).accepted == "$690"
  })
}

test "a stay that came from an undo and then a counter is warned of like any other" {
  play(() => {
    BusySummer { ann, flo, flo_offer, .. } = busy_summer()
    for call in [declining(flo_offer), undoing(flo_offer)] { ann.send(call) }
    flo.send(agreeing(countered_flo(ann, flo)))
    expect only_mail_to("Flo", mail_from(() => set_disabled("ann", true))) == [
      "Your tenant's account was disabled.",
      "Sunny attic",
      "June 26, 2027 to August 4, 2027",
      "Hold any payment for this stay.",
      "https://app.example/my-offers",
    ]
    expect flo.open_tab("/my-offers").texts(css(".offer-card :is(.price, .warning)"))
      == ["$1,053", hold_payment]
  })
}

// ## Any run of disabling, enabling, canceling and trouble with mail

type Person = ann | bo | cy

// It's March 3. The first stay is over, the second has begun, and the last was never accepted.
table Stay | tenant: Person | guest: Person | from: Str | to: Str | dates: Str {
  over     | :ann           | :bo           | "03-01"   | "03-03" | "March 1, 2027 to March 3, 2027"
  begun    | :ann           | :cy           | "03-01"   | "03-04" | "March 1, 2027 to March 4, 2027"
  june     | :ann           | :bo           | "06-01"   | "06-10" | "June 1, 2027 to June 10, 2027"
  july     | :ann           | :bo           | "07-01"   | "07-10" | "July 1, 2027 to July 10, 2027"
  swapped  | :bo            | :ann          | "08-01"   | "08-10" | "August 1, 2027 to August 10, 2027"
  unbooked | :bo            | :cy           | "08-15"   | "08-20" | "August 15, 2027 to August 20, 2027"
}

fn Stay.other_than(self, person: Person) -> Person? {
  if person == @tenant { @guest } else if person == @guest { @tenant } else { none }
}

type Step = disable(Person) | enable(Person) | cancel(Stay) | mail_comes_back | restart

data Booking { room: Text, deal: Deal }

// Gives each stay a room of its own.
fn book_each_stay() -> Map<Stay, Booking> {
  people = Map.of(Person.all, person => (person, joined(person.name)))
  booked = Map.of(Stay.all, stay => {
    (tenant, guest) = (people[stay.tenant], people[stay.guest])
    room = tenant.send(Server.rooms.post(attic_between("03-01", "09-01")))
    _ = guest.send(offering(room, stay.from, stay.to, 777, note: "With my parrot."))
    deal = newest_deal(guest)
    if stay is not :unbooked { tenant.send(accepting(deal)) }
    (stay, Booking { room, deal })
  })

  wait(15s)
  skip_to("03-03", 13h)
  booked
}

fn dates_in(mail: Mail) -> Text {
  [_news, _room, dates, ..] = mail.lines else panic("that isn't about a stay")
  copy dates
}

// Lets the mail through, which has to be just the warnings that are due to those who can sign in.
fn expect_mail(due: [(Person, Stay)], disabled: [Person]) {
  sent = held_up_mail(within: 15m)
  set_peer("smtp", :down, optional: true)
  expect not sent.any(mail => mail.says("$") or mail.says("parrot"))
  for person in Person.all {
    warnings = sent.filter(mail => mail.to == person.name and mail.says("disabled"))
    expected = due.filter(((to, _)) => to == person and not disabled.has(to))
    expect warnings.map(dates_in).sorted() == expected.map(((_, stay)) => Text(stay.dates)).sorted()
    expect warnings.count(mail => mail.says("Hold any payment"))
      == expected.count(((to, stay)) => to == stay.guest)
  }
}

fn play_steps(steps: [Step]) {
  play(() => {
    booked = book_each_stay()
    set_peer("smtp", :down, optional: true)
    var accepted = Stay.all.filter(stay => stay is not :unbooked)
    var disabled = List<Person>(), due = List<(Person, Stay)>()
    for step in steps {
      match step {
        :disable(person) => {
          set_disabled(person.name, true)
          if disabled.has(person) { continue }
          disabled.push(person)
          for stay in accepted {
            if stay is not :over and stay.other_than(person) is some(to) { due.push((to, stay)) }
          }
        }
        :enable(person) => {
          // Any mail to someone who's disabled is dropped when it's next tried, so let that happen.
          if disabled.has(person) and due.any(((to, _)) => to == person) {
            expect_mail(due, disabled)
            due.clear()
          }

          set_disabled(person.name, false)
          disabled.retain(it => it != person)
          due.retain(((to, stay)) => stay.other_than(to) != person)
        }
        :cancel(stay) => {
          if stay is :over or not accepted.has(stay) or disabled.has(stay.tenant) { continue }
          signed_in(stay.tenant.name).send(canceling(booked[stay].deal))
          accepted.retain(it => it != stay)
          due.retain(it => it.1 != stay)
        }
        :mail_comes_back => {
          expect_mail(due, disabled)
          due.clear()
        }
        :restart => {
          kill()
          start([])
        }
      }
    }

    expect_mail(due, disabled)
    for person in Person.all.filter(it => not disabled.has(it)) {
      tab = signed_in(person.name).open_tab("/my-offers")
      for stay in Stay.all {
        other = stay.other_than(person) else continue
        room = booked[stay].room
        tab.visit(if person == stay.guest { "/rooms/{room}" } else { "/my-rooms/{room}" })
        is_warned = accepted.has(stay) and disabled.has(other)
        expect tab.has_text(css("main"), "Staff have disabled {other.name}'s account.") == is_warned
        expect tab.has_text(css("main"), "Settle")
          == (person == stay.guest and accepted.has(stay) and not is_warned)
      }
    }
  })
}

test "just the other side of each stay is warned, and only while it's true" (steps: [Step; 6]) {
  set_time_limit(10m)
  play_steps(steps)
}

test "a warning that's held up doesn't come back when the account is disabled again" {
  play_steps([:disable(:ann), :enable(:ann), :disable(:ann)])
}

test "a warning that's held up lasts through a restart, and is dropped only with its own cause" {
  play_steps([
    :disable(:bo), :disable(:cy), :restart, :cancel(:june), :enable(:ann), :mail_comes_back,
    :enable(:bo), :disable(:ann), :enable(:cy),
  ])
}
