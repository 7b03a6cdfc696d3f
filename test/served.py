"""Runs the built server for the scripts in this folder, and calls it."""
import http.client
import json
import os
import subprocess
import time
from datetime import datetime, timezone

PASSWORD = "a long password"
WIDE = "\U0001F600"  # This takes 4 bytes to store, and 12 in escaped JSON.


def start(**more_settings):
    settings = {**os.environ, "ADMIN_NAME": "ann", "ADMIN_PASSWORD": PASSWORD, **more_settings}
    server = subprocess.Popen([os.environ["PROGRAM"]], env=settings, stdout=subprocess.PIPE)
    assert server.stdout.readline(), "the server didn't start"
    return server


def send(token, method, path, body=None, key=None):
    """Returns the reply's status and its JSON."""
    headers = {"content-type": "application/json"}
    if token:
        headers["authorization"] = f"Bearer {token}"
    if key:
        headers["idempotency-key"] = key
    connection = http.client.HTTPConnection("127.0.0.1", int(os.environ["PORT"]), timeout=60)
    connection.request(method, path, None if body is None else json.dumps(body), headers)
    reply = connection.getresponse()
    text = reply.read()
    connection.close()
    return reply.status, json.loads(text) if text else None


def call(token, method, path, body=None, status=200, key=None):
    got, reply = send(token, method, path, body, key)
    assert got == status, (method, path, got, str(reply)[:500])
    return reply


def every_item(token, path):
    items, cursor = [], ""
    while cursor is not None:
        page = call(token, "GET", f"{path}&limit=50&from={cursor}")
        items += page["items"]
        cursor = page["next"]
    return items


def rfc3339(seconds):
    return datetime.fromtimestamp(seconds, timezone.utc).isoformat()


def log_in(name):
    return call(None, "POST", "/login", {"name": name, "password": PASSWORD})["token"]


def add_engineer(admin, name):
    code = call(admin, "POST", "/engineers", {"name": name}, 201)["code"]
    call(None, "POST", "/join", {"code": code, "password": PASSWORD}, 204)
    return log_in(name)


def terms(rationale="", **more):
    choice = {"topic": "db", "component": "/", "value": "pg", **more}
    return {"title": "A plan", "rationale": rationale, "reversal": "easy", "choices": [choice]}


def use_memory(author, rationale):
    status, reply = send(author, "POST", "/proposals", terms(rationale))
    if status == 201:
        send(author, "POST", f"/proposals/{reply['id']}/withdraw")
    return status


def fill_memory(author):
    """Makes proposals until there's no room for the shortest. Long ones get 503 a little sooner."""
    for _ in range(9_000):
        if any(use_memory(author, WIDE * size) == 201 for size in [10_000, 1_000]):
            continue
        if use_memory(author, "") == 507:
            return
        time.sleep(0.01)
    raise AssertionError("memory didn't fill up")
