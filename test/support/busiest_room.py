"""Posts a room for 366 nights, makes 500 offers, counters each, and checks the plan around a crash.
Then it undoes declines at each of the room's limits."""
import functools, random, tempfile, time
import urllib.error
from built_server import Person, Server, date

CLEANING_DAYS = 1


def best_total(offers):
    """Goes offer by offer, where the server goes day by day."""
    chains = []
    for start, end, price in sorted(offers):
        before = [total for last_day, total in chains if last_day + CLEANING_DAYS <= start]
        chains.append((end, price + max(before, default=0)))
    return max((total for _, total in chains), default=0)


def best_gains(offers):
    """In cents, for each offer. It's 0 if no trim would raise the best total."""
    before = functools.cache(lambda day: best_total(it for it in offers if it[1] + CLEANING_DAYS <= day))
    after = functools.cache(lambda day: best_total(it for it in offers if day + CLEANING_DAYS <= it[0]))
    best = best_total(offers)
    for start, end, price in offers:
        gains = [0]
        for first in range(start, start + 4):
            for last in range(max(first + 1, end - 3), end + 1):
                cents = (price * 1000 * (last - first) // (end - start) + 5) // 10
                gains.append(cents + 100 * (before(first) + after(last) - best))
        yield max(gains)


def timed_plan(tenant, room):
    """Takes the best of five tries, since the machine may be running other tests."""
    times = []
    for _ in range(5):
        began = time.monotonic()
        plan = tenant.call("plans/for_room", id=room)
        times.append(time.monotonic() - began)
    print(f"The plan took {min(times):.3f} s.")
    assert min(times) < 0.5 and len(plan["offers"]) == 500
    return plan


def set_leaving(tenant, room, day):
    was = tenant.call("rooms/details", id=room)
    tenant.call("rooms/update", id=room, change=dict(was=was, now=dict(was, leaving=date(day))))


def make_offers(server, tenant, room):
    """A room stops at 200 open offers, so the tenant rules each 200 out by leaving later."""
    chance, offers = random.Random(1), []
    for number in range(50):
        seeker = Person(server, f"seeker{number}")
        leaving = number // 20 * 122
        set_leaving(tenant, room, leaving)
        for start in chance.sample(range(leaving, leaving + 122), 10):
            end, price = min(366, start + chance.randint(1, 40)), chance.randint(1, 1_000_000)
            offer = dict(check_in=date(start), check_out=date(end), price=price, note="n" * 500)
            seeker.call("offers/make", room_id=room, offer=offer)
            offers.append((start, end, price))
    set_leaving(tenant, room, 0)
    return offers


def is_undone(tenant, deal):
    """The only refusal that's expected is for the room's limits."""
    try:
        tenant.call("decisions/undo_decline", seen=dict(deal, status="declined"))
        return True
    except urllib.error.HTTPError as refusal:
        assert b"all the offers it can take" in refusal.read()
        return False


def undo_at_the_limits(server, tenant, room, deals):
    """The first 200 offers are ruled out if the tenant leaves on day 122, and 400 on day 244."""
    set_leaving(tenant, room, 244)
    tenant.call("decisions/decline", seen=deals[0], promised="one_undo")
    latecomer = Person(server, "latecomer")
    latecomer.call("offers/make", room_id=room, offer=dict(check_in=date(300), check_out=date(301), price=1))
    assert not is_undone(tenant, deals[0])  # 500 are waiting.
    latecomer.call("decisions/withdraw", seen=latecomer.call("offers/mine")[0]["deal"])
    began = time.monotonic()
    assert is_undone(tenant, deals[0])
    print(f"The undo took {time.monotonic() - began:.3f} s.")

    set_leaving(tenant, room, 122)
    for deal in [deals[1], *deals[399:]]:
        tenant.call("decisions/decline", seen=deal, promised="one_undo")
    assert is_undone(tenant, deals[399])  # It's the 200th that could be accepted.
    assert not is_undone(tenant, deals[400]) and not is_undone(tenant, deals[1])


with tempfile.TemporaryDirectory() as folder:
    server = Server(folder)
    with server:
        ann = Person(server, "ann")
        room = ann.call("rooms/post", room=dict(
            title="Attic", area="Oakland", description="", leaving=date(0), returning=date(366),
            monthly_rent=1_000_000, cleaning_days=CLEANING_DAYS,
        ))
        offers = make_offers(server, ann, room)
        plan = timed_plan(ann, room)
        assert plan["totals"]["suggested"] == best_total(offers), plan["totals"]
        gains = [round(it["tip"]["gain"] * 100) if "tip" in it else 0 for it in plan["offers"]]
        assert any(gains) and gains == list(best_gains(offers))

        counter = dict(check_in=date(0), check_out=date(366), price=1_000_000, note="c" * 500)
        for offer in plan["offers"]:
            ann.call("counters/send", seen=offer["deal"], counter=counter)
        plan = timed_plan(ann, room)
        assert all("counter" in it and "tip" not in it for it in plan["offers"])
        assert plan["totals"]["suggested"] == best_total(offers), plan["totals"]
    with server:
        assert ann.call("plans/for_room", id=room)["offers"] == plan["offers"]
        undo_at_the_limits(server, ann, room, [it["deal"] for it in plan["offers"]])
