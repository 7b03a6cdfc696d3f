"""Runs the built server for the scripts in this folder and in slow/, and calls it."""
import http.client
import json
import os
import subprocess
import time
from datetime import datetime, timezone

NAMES = ["ann", "bo", "cy", "di", "ed"]  # The first is the admin.
PASSWORD = "a long password"
WIDE = "\U0001F600"  # This takes 4 bytes to store, and 12 in escaped JSON.
LONGEST_TEXTS = {"title": WIDE * 200, "rationale": WIDE * 10_000}
LONGEST_VALUE = WIDE * 200
LONGEST_COMMENT = WIDE * 2_000


class Server:
    """Runs the built server until the end of a `with` block. `team` has the tokens of the engineers
    in NAMES, who have joined it. The settings are environment variables, and last for one start."""

    def __init__(self, **settings):
        self.first_settings = settings

    def __enter__(self):
        self.start(**self.first_settings)
        try:
            admin = log_in(NAMES[0])
            self.team = [admin] + [add_engineer(admin, name) for name in NAMES[1:]]
        except BaseException:
            self.kill()
            raise
        return self

    def __exit__(self, *_):
        self.kill()

    def start(self, **settings):
        environment = {**os.environ, "ADMIN_NAME": NAMES[0], "ADMIN_PASSWORD": PASSWORD, **settings}
        self.process = subprocess.Popen([os.environ["PROGRAM"]], env=environment, stdout=subprocess.PIPE)
        assert self.process.stdout.readline(), "the server didn't start"

    def kill(self):
        self.process.kill()
        self.process.wait()

    def restart(self, **settings):
        self.kill()
        self.start(**settings)

    def shut_down(self):
        self.process.terminate()
        assert self.process.wait(30) == 0, "the server didn't stop cleanly"


def send(token, method, path, body=None, key=None):
    """Returns the reply's status and its JSON."""
    headers = {"content-type": "application/json"}
    if token:
        headers["authorization"] = f"Bearer {token}"
    if key:
        headers["idempotency-key"] = key
    connection = http.client.HTTPConnection("127.0.0.1", int(os.environ["PORT"]), timeout=60)
    connection.request(method, path, None if body is None else json.dumps(body), headers)
    reply = connection.getresponse()
    text = reply.read()
    connection.close()
    return reply.status, json.loads(text) if text else None


def call(token, method, path, body=None, status=200, key=None):
    got, reply = send(token, method, path, body, key)
    assert got == status, (method, path, got, str(reply)[:500])
    return reply


def every_item(token, path):
    items, cursor = [], ""
    while cursor is not None:
        page = call(token, "GET", f"{path}&limit=50&from={cursor}")
        items += page["items"]
        cursor = page["next"]
    return items


def rfc3339(seconds):
    return datetime.fromtimestamp(seconds, timezone.utc).isoformat()


def log_in(name):
    return call(None, "POST", "/login", {"name": name, "password": PASSWORD})["token"]


def add_engineer(admin, name):
    code = call(admin, "POST", "/engineers", {"name": name}, 201)["code"]
    call(None, "POST", "/join", {"code": code, "password": PASSWORD}, 204)
    return log_in(name)


def longest_topics(count):
    return [f"{i:02}".ljust(64, "t") for i in range(count)]


def longest_components(count):
    return [("/" + "p" * 64) * 3 + f"/{i:04}" for i in range(count)]


def twenties(items):
    """Splits a list into parts that each fill a proposal."""
    return [items[at : at + 20] for at in range(0, len(items), 20)]


def choices(topics, components=("/",), **fields):
    """Returns a choice with these fields for each topic, in each component."""
    return [{"topic": topic, "component": part, **fields} for topic in topics for part in components]


def terms(chosen, **fields):
    return {"title": "A plan", "reversal": "easy", "choices": chosen, **fields}


def propose(author, chosen, **fields):
    """Returns the new proposal's id."""
    return call(author, "POST", "/proposals", terms(chosen, **fields), 201)["id"]


def review(reviewer, proposal, stance, key=None, **fields):
    return call(reviewer, "PUT", f"/proposals/{proposal}/review", {"stance": stance, **fields}, key=key)


def approve(reviewer, proposal, **fields):
    """Gives the last approval that the proposal needs."""
    assert review(reviewer, proposal, "approve", **fields)["status"] == "approved"


def use_memory(author, rationale):
    status, reply = send(author, "POST", "/proposals", terms(choices(["db"], value="pg"), rationale=rationale))
    if status == 201:
        send(author, "POST", f"/proposals/{reply['id']}/withdraw")
    return status


def fill_memory(author):
    """Makes proposals until there's no room for the shortest. Long ones get 503 a little sooner."""
    for _ in range(9_000):
        if any(use_memory(author, WIDE * size) == 201 for size in [10_000, 1_000]):
            continue
        if use_memory(author, "") == 507:
            return
        time.sleep(0.01)
    raise AssertionError("memory didn't fill up")
