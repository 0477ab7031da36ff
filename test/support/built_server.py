"""Runs the built server that the first argument names, and calls it as the page would."""
import datetime, json, os, re, socket, subprocess, sys, time
import urllib.request

FIRST_DAY = datetime.date.today() + datetime.timedelta(30)
ADMIN = dict(ADMIN_EMAIL="admin@example.com", ADMIN_PASSWORD="a-long-password")


def eventually(attempt):
    for _ in range(600):
        try:
            if result := attempt():
                return result
        except OSError:
            pass
        time.sleep(0.05)
    sys.exit("the server didn't answer in time")


class Server:
    def __init__(self, folder):
        with socket.socket() as probe:
            probe.bind(("127.0.0.1", 0))
            port = probe.getsockname()[1]
        self.url = f"http://127.0.0.1:{port}"
        self.log = f"{folder}/log"
        self.settings = dict(os.environ, PORT=str(port), DATA=f"{folder}/data", SMTP="log", **ADMIN)

    def __enter__(self):
        with open(self.log, "a") as log:
            self.process = subprocess.Popen([sys.argv[1]], env=self.settings, stdout=log, stderr=log)
        eventually(lambda: urllib.request.urlopen(f"{self.url}/healthz"))

    def __exit__(self, *_):
        self.process.kill()
        self.process.wait()

    def mailed_codes(self):
        with open(self.log) as log:
            return re.findall(r"mail: +(\w{4}-\w{4}-\w{4})\n", log.read())


class Person:
    def __init__(self, server, name):
        self.url = server.url
        self.browser = urllib.request.build_opener(urllib.request.HTTPCookieProcessor())
        form = dict(name=name, email=f"{name}@example.com", password="a-long-password")
        if name == "admin":
            self.call("account/sign_in", email=form["email"], password=form["password"])
            return
        earlier = len(server.mailed_codes())
        self.call("account/join", **form)
        self.call("account/join", code=eventually(lambda: server.mailed_codes()[earlier:])[0], **form)

    def call(self, export, **arguments):
        headers = {"content-type": "application/json", "origin": self.url}
        body = json.dumps(arguments).encode()
        request = urllib.request.Request(f"{self.url}/_calls/{export}", body, headers)
        return json.loads(self.browser.open(request, timeout=30).read() or "null")


def date(day):
    return str(FIRST_DAY + datetime.timedelta(day))
