"""Disables someone with 20 rooms and 10 offers for each of 200 others, and checks after a crash."""
import tempfile, time
from built_server import Person, Server, date


def post_rooms(tenant):
    room = dict(
        title="t" * 80, area="a" * 80, description="d" * 2000, leaving=date(0), returning=date(366),
        monthly_rent=900, cleaning_days=1,
    )
    return [tenant.call("rooms/post", room=room) for _ in range(20)]


with tempfile.TemporaryDirectory() as folder:
    server = Server(folder)
    with server:
        admin, spammer = Person(server, "admin"), Person(server, "spammer")
        post_rooms(spammer)
        tenants = [Person(server, f"tenant{number}") for number in range(10)]
        for room in [room for tenant in tenants for room in post_rooms(tenant)]:
            for day in range(10):
                offer = dict(check_in=date(day), check_out=date(day + 1), price=1, note="n" * 500)
                spammer.call("offers/make", room_id=room, offer=offer)
        [account] = [person for person in admin.call("people/list") if person["name"] == "spammer"]
        began = time.monotonic()
        admin.call("people/set_disabled", id=account["id"], is_disabled=True)
        print(f"Disabling took {time.monotonic() - began:.3f} s.")
    with server:
        assert admin.call("board/taken_down", page=1)["total"] == 20
        assert admin.call("board/search", wanted={}, page=1)["total"] == 200
        for tenant in tenants:
            assert [room["open_offers"] for room in tenant.call("rooms/mine")] == [0] * 20
