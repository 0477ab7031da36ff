"""Posts a room for 366 nights, makes 500 offers, and checks the plan before and after a crash."""
import datetime, json, os, random, re, socket, subprocess, sys, tempfile, time
import urllib.request

CLEANING_DAYS = 1
FIRST_DAY = datetime.date.today() + datetime.timedelta(30)


def eventually(attempt):
    for _ in range(600):
        try:
            if result := attempt():
                return result
        except OSError:
            pass
        time.sleep(0.05)
    sys.exit("the server didn't answer in time")


class Server:
    def __init__(self, folder):
        with socket.socket() as probe:
            probe.bind(("127.0.0.1", 0))
            port = probe.getsockname()[1]
        self.url = f"http://127.0.0.1:{port}"
        self.log = f"{folder}/log"
        self.settings = dict(os.environ, PORT=str(port), DATA=f"{folder}/data", SMTP="log")

    def __enter__(self):
        with open(self.log, "a") as log:
            self.process = subprocess.Popen([sys.argv[1]], env=self.settings, stdout=log, stderr=log)
        eventually(lambda: urllib.request.urlopen(f"{self.url}/healthz"))

    def __exit__(self, *_):
        self.process.kill()
        self.process.wait()

    def mailed_codes(self):
        with open(self.log) as log:
            return re.findall(r"mail: +(\w{4}-\w{4}-\w{4})\n", log.read())


class Person:
    def __init__(self, server, name):
        self.url = server.url
        self.browser = urllib.request.build_opener(urllib.request.HTTPCookieProcessor())
        form = dict(name=name, email=f"{name}@example.com", password="a-long-password")
        earlier = len(server.mailed_codes())
        self.call("account/join", **form)
        self.call("account/join", code=eventually(lambda: server.mailed_codes()[earlier:])[0], **form)

    def call(self, export, **arguments):
        headers = {"content-type": "application/json", "origin": self.url}
        body = json.dumps(arguments).encode()
        request = urllib.request.Request(f"{self.url}/_calls/{export}", body, headers)
        return json.loads(self.browser.open(request, timeout=30).read() or "null")


def date(day):
    return str(FIRST_DAY + datetime.timedelta(day))


def best_total(offers):
    """Goes offer by offer, where the server goes day by day."""
    chains = []
    for start, end, price in sorted(offers):
        before = [total for last_day, total in chains if last_day + CLEANING_DAYS <= start]
        chains.append((end, price + max(before, default=0)))
    return max(total for _, total in chains)


def set_leaving(tenant, room, day):
    was = tenant.call("rooms/details", id=room)
    tenant.call("rooms/update", id=room, change=dict(was=was, now=dict(was, leaving=date(day))))


def make_offers(server, tenant, room):
    """A room stops at 200 open offers, so the tenant rules each 200 out by leaving later."""
    chance, offers = random.Random(1), []
    for number in range(50):
        seeker = Person(server, f"seeker{number}")
        leaving = number // 20 * 122
        set_leaving(tenant, room, leaving)
        for start in chance.sample(range(leaving, leaving + 122), 10):
            end, price = min(366, start + chance.randint(1, 40)), chance.randint(1, 1_000_000)
            offer = dict(check_in=date(start), check_out=date(end), price=price, note="n" * 500)
            seeker.call("offers/make", room_id=room, offer=offer)
            offers.append((start, end, price))
    set_leaving(tenant, room, 0)
    return offers


with tempfile.TemporaryDirectory() as folder:
    server = Server(folder)
    with server:
        ann = Person(server, "ann")
        room = ann.call("rooms/post", room=dict(
            title="Attic", area="Oakland", description="", leaving=date(0), returning=date(366),
            monthly_rent=1_000_000, cleaning_days=CLEANING_DAYS,
        ))
        offers = make_offers(server, ann, room)
        began = time.monotonic()
        plan = ann.call("plans/for_room", id=room)
        print(f"The plan took {time.monotonic() - began:.3f} s.")
        assert len(plan["offers"]) == 500
        assert plan["totals"]["suggested"] == best_total(offers), plan["totals"]
    with server:
        assert ann.call("plans/for_room", id=room)["offers"] == plan["offers"]
