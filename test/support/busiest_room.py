"""Posts a room for 366 nights, makes 500 offers, and checks the plan before and after a crash."""
import random, tempfile, time
from built_server import Person, Server, date

CLEANING_DAYS = 1


def best_total(offers):
    """Goes offer by offer, where the server goes day by day."""
    chains = []
    for start, end, price in sorted(offers):
        before = [total for last_day, total in chains if last_day + CLEANING_DAYS <= start]
        chains.append((end, price + max(before, default=0)))
    return max(total for _, total in chains)


def set_leaving(tenant, room, day):
    was = tenant.call("rooms/details", id=room)
    tenant.call("rooms/update", id=room, change=dict(was=was, now=dict(was, leaving=date(day))))


def make_offers(server, tenant, room):
    """A room stops at 200 open offers, so the tenant rules each 200 out by leaving later."""
    chance, offers = random.Random(1), []
    for number in range(50):
        seeker = Person(server, f"seeker{number}")
        leaving = number // 20 * 122
        set_leaving(tenant, room, leaving)
        for start in chance.sample(range(leaving, leaving + 122), 10):
            end, price = min(366, start + chance.randint(1, 40)), chance.randint(1, 1_000_000)
            offer = dict(check_in=date(start), check_out=date(end), price=price, note="n" * 500)
            seeker.call("offers/make", room_id=room, offer=offer)
            offers.append((start, end, price))
    set_leaving(tenant, room, 0)
    return offers


with tempfile.TemporaryDirectory() as folder:
    server = Server(folder)
    with server:
        ann = Person(server, "ann")
        room = ann.call("rooms/post", room=dict(
            title="Attic", area="Oakland", description="", leaving=date(0), returning=date(366),
            monthly_rent=1_000_000, cleaning_days=CLEANING_DAYS,
        ))
        offers = make_offers(server, ann, room)
        began = time.monotonic()
        plan = ann.call("plans/for_room", id=room)
        print(f"The plan took {time.monotonic() - began:.3f} s.")
        assert len(plan["offers"]) == 500
        assert plan["totals"]["suggested"] == best_total(offers), plan["totals"]
    with server:
        assert ann.call("plans/for_room", id=room)["offers"] == plan["offers"]
