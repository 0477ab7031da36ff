"""Disables a tenant whose 20 rooms are booked for each of 366 nights, and counts the warnings."""
import tempfile, time
from concurrent.futures import ThreadPoolExecutor
from built_server import Person, Server, date, eventually

ROOMS, NIGHTS = 20, 366


def fill_a_room(tenant, guests):
    room = tenant.call("rooms/post", room=dict(
        title="t" * 80, area="Oakland", description="", leaving=date(0), returning=date(NIGHTS),
        monthly_rent=900, cleaning_days=0,
    ))
    for first in range(0, NIGHTS, 200):  # A room stops at 200 open offers.
        for day in range(first, min(first + 200, NIGHTS)):
            offer = dict(check_in=date(day), check_out=date(day + 1), price=1)
            guests[day // 10].call("offers/make", room_id=room, offer=offer)
        for offer in tenant.call("plans/for_room", id=room)["offers"][first:]:
            tenant.call("decisions/accept", seen=offer["deal"])


def set_disabled(admin, account, is_disabled):
    began = time.monotonic()
    admin.call("people/set_disabled", id=account["id"], is_disabled=is_disabled)
    print(f"{'Disabling' if is_disabled else 'Enabling'} took {time.monotonic() - began:.3f} s.")


def warnings_sent(server):
    with open(server.log) as log:
        return log.read().count("Hold any payment")


with tempfile.TemporaryDirectory() as folder:
    server = Server(folder)
    with server:
        admin, ann = Person(server, "admin"), Person(server, "ann")
        guests = [Person(server, f"guest{number}") for number in range(NIGHTS // 10 + 1)]
        with ThreadPoolExecutor(4) as pool:
            list(pool.map(lambda _: fill_a_room(ann, guests), range(ROOMS)))
        [account] = [person for person in admin.call("people/list") if person["name"] == "ann"]
        set_disabled(admin, account, True)
        eventually(lambda: warnings_sent(server) >= ROOMS * NIGHTS)
        assert warnings_sent(server) == ROOMS * NIGHTS

        # Most of these are still waiting when the account is enabled.
        for is_disabled in [False, True, False]:
            set_disabled(admin, account, is_disabled)
