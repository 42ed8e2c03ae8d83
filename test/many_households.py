#!/usr/bin/env python3
"""Gives the built server 2,000 households of the largest kind, and times each route that they use.

All of them stay at one agreement of 1,000 beds and 120 months, each from a different night, which
is the most work for a check of the beds. Each then goes on to one of 100 small agreements.
Last, an officer with 2,000 unused invitations is disabled, and so is the owner.
"""
import datetime, http.client, json, os, re, subprocess, sys, tempfile, time, uuid

HOUSEHOLDS, SMALL, INVITATIONS = 2000, 100, 2000
LIMIT = 2.0  # Seconds. It's far above what a call takes, since the machine may be busy.
PORT = int(os.environ["PORT"])
slowest = {}


class Client:
    def __init__(self):
        self.link, self.cookie = http.client.HTTPConnection("127.0.0.1", PORT, timeout=60), ""

    def call(self, route, status=200, **arguments):
        headers = {"Content-Type": "application/json", "Idempotency-Key": str(uuid.uuid4()),
                   "Cookie": self.cookie, "Origin": f"http://127.0.0.1:{PORT}"}
        began = time.monotonic()
        self.link.request("POST", f"/_calls/{route}", json.dumps(arguments), headers)
        reply = self.link.getresponse()
        body = reply.read()
        slowest[route] = max(slowest.get(route, (0, 0)), (time.monotonic() - began, len(body)))
        assert status is None or reply.status == status, (route, reply.status, body[:500])
        self.cookie = (reply.getheader("Set-Cookie") or self.cookie).split(";")[0]
        return json.loads(body or "null")


def night(days):
    today = datetime.datetime.now(datetime.timezone.utc).date()
    return str(today + datetime.timedelta(days=days))


def wait_for(find):
    for _ in range(300):
        if found := find():
            return found
        time.sleep(0.1)
    sys.exit("The server didn't answer.")


def is_up():
    try:
        http.client.HTTPConnection("127.0.0.1", PORT).request("GET", "/healthz")
        return True
    except OSError:
        return False


def join(log):
    owner, form = Client(), dict(name="Ann", email="ann@example.com", password="a-long-password")
    owner.call("account/join", status=None, code=None, **form)
    code = wait_for(lambda: re.search(r"mail: +(\w{4}-\w{4}-\w{4})", open(log).read()))[1]
    owner.call("account/join", code=code, **form)
    return owner


def agree(owner, admin, beds):
    terms = dict(property="P" * 80, kind="guesthouse", area="A" * 80, repair="R" * 2000,
                 estimate="100.00", beds=beds, months=120)
    contact = dict(address=str(uuid.uuid4()).ljust(200, "x"), phone="555 0142")
    number = owner.call("offers/make", details=dict(terms=terms, contact=contact))
    admin.call("decisions/check_estimate", seen=dict(number=number, revision=1), cost="100.00")
    admin.call("decisions/accept", seen=dict(number=number, revision=2))
    admin.call("decisions/set_opening", seen=dict(number=number, revision=3), day=night(1))


def fill(admin):
    for i in range(HOUSEHOLDS):
        profile = dict(name=f"Household {i + 1} ".ljust(80, "é"), size=1, phone="5" * 40, note="n" * 2000)
        number = admin.call("households/record", profile=profile)
        admin.call("stays/place", seen=dict(number=number, entries=1), number=1,
                   first=night(1 + i), last=night(1000 + i))
        admin.call("stays/place", seen=dict(number=number, entries=2), number=2 + i % SMALL,
                   first=night(1001 + i), last=night(1100 + i))


def use(owner, admin):
    late = admin.call("households/record", profile=dict(name="Late", size=1, phone=None, note=""))
    find = lambda who, search: admin.call(
        "household_list/find", who=who, tonight=night(1), query=dict(search=search))
    assert find("needing_beds", "")["total"] == HOUSEHOLDS
    assert find("everyone", "")["total"] == HOUSEHOLDS + 1
    assert find("everyone", "household 1999")["total"] == 1

    # The thousandth household takes the last bed.
    rooms = admin.call("rooms/find", household=late, first=night(1))
    assert (len(rooms), rooms[-1]["number"], rooms[-1]["last"]) == (SMALL + 1, 1, night(999))
    refusal = admin.call("stays/place", status=400, seen=dict(number=late, entries=1), number=1,
                         first=night(1), last=night(3600))
    assert "has 0 free beds" in refusal["message"]

    admin.call("closing/close", seen=dict(number=late, entries=1), last_night=night(500))
    assert find("needing_beds", "")["total"] == HOUSEHOLDS
    rooms = admin.call("rooms/find", household=late, first=night(1))
    assert [room["last"] for room in rooms] == [night(500)] * (SMALL + 1)

    assert len(admin.call("shelter/stays")) == 2 * HOUSEHOLDS
    admin.call("shelter/taken", night=night(1500))
    assert len(owner.call("offer_page/get", number=1)["stays"]) == HOUSEHOLDS
    refusal = admin.call("decisions/set_opening", status=400, seen=dict(number=1, revision=4), day=None)
    assert refusal["message"].count("Household") == HOUSEHOLDS

    admin.call("closing/close", seen=dict(number=1, entries=3), last_night=night(0))
    admin.call("closing/reopen", seen=dict(number=1, entries=4))
    admin.call("stays/place", seen=dict(number=1, entries=5), number=1, first=night(1), last=night(1))
    stay = admin.call("household_page/get", number=1)["stays"][0]["id"]
    admin.call("stays/change", seen=dict(number=1, entries=6), number=1, id=stay,
               first=night(2001), last=night(3600))
    admin.call("stays/remove", seen=dict(number=1, entries=7), number=1, id=stay)


def resize(admin):
    refusal = admin.call("resizing/resize", status=400, seen=dict(number=HOUSEHOLDS, entries=3),
                         size=30, first=night(0))
    assert "needs 30" in refusal["message"]

    # This one goes back and forth each night, between the large agreement and all the small ones.
    number = admin.call("households/record", profile=dict(name="Restless", size=1, phone=None, note=""))
    for i in range(2 * SMALL):
        admin.call("stays/place", seen=dict(number=number, entries=1 + i),
                   number=2 + i // 2 if i % 2 else 1, first=night(2100 + i), last=night(2100 + i))
    admin.call("resizing/resize", seen=dict(number=number, entries=1 + 2 * SMALL), size=2, first=night(0))
    stays = admin.call("household_page/get", number=number)["stays"]
    assert [stay["people"] for stay in stays] == [2] * (2 * SMALL)


def disable(admin, log):
    admin.call("people/invite", name="Olga", email="olga@example.com", role="officer")
    code = wait_for(lambda: re.search(r"/reset#([\w-]+)", open(log).read()))[1]
    olga = Client()
    olga.call("reset/set_password", code=code, password="a-long-password")
    olga.call("account/sign_in", email="olga@example.com", password="a-long-password")
    for i in range(INVITATIONS):
        olga.call("people/invite", name="N" * 100, email=f"owner{i}@example.com", role="owner")

    ids = {person["name"]: person["id"] for person in admin.call("people/list")}
    admin.call("people/set_disabled", id=ids["Ann"], is_disabled=True)
    assert len(admin.call("people/offers_of_disabled")) == SMALL + 1
    admin.call("people/set_disabled", id=ids["Olga"], is_disabled=True)
    assert len(admin.call("people/list")) == 3


with tempfile.TemporaryDirectory() as folder:
    settings = dict(DATA=f"{folder}/data", SMTP="log", ADMIN_EMAIL="admin@example.com",
                    ADMIN_PASSWORD="a-long-password")
    with open(f"{folder}/log", "w") as log:
        server = subprocess.Popen([os.environ["PROGRAM"]], env=os.environ | settings, stdout=log, stderr=log)
    try:
        wait_for(is_up)
        owner, admin = join(f"{folder}/log"), Client()
        admin.call("account/sign_in", email="admin@example.com", password="a-long-password")
        admin.call("budget/set", budget=dict(was="0.00", now="100000.00"))
        for beds in [1000] + [8] * SMALL:
            agree(owner, admin, beds)
        fill(admin)
        use(owner, admin)
        resize(admin)
        disable(admin, f"{folder}/log")
    finally:
        server.terminate()
        server.wait()

for route, (seconds, size) in sorted(slowest.items()):
    print(f"{route:28} {seconds * 1000:7.1f} ms {size:10,} bytes")
hashes_password = ("account/", "reset/")
sys.exit(any(seconds > LIMIT for route, (seconds, _) in slowest.items()
             if not route.startswith(hashes_password)))
