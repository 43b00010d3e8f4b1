#!/usr/bin/env python3
"""Has a crowd walk in at the built server, which uses several cores, and then floods its door."""
import concurrent.futures, contextlib, json, os, subprocess, time, urllib.error, urllib.request

URL = os.environ["URL"]


def phone(address="203.0.113.1"):
    """Returns a function that makes a call, and gives its result or the refusal."""
    headers = {"content-type": "application/json", "origin": URL, "x-forwarded-for": address}

    def call(path, **arguments):
        request = urllib.request.Request(f"{URL}/_calls/{path}", json.dumps(arguments).encode(), headers)
        try:
            with urllib.request.urlopen(request) as reply:
                if "set-cookie" in reply.headers:
                    headers["cookie"] = reply.headers["set-cookie"].split(";")[0]
                return json.load(reply)
        except urllib.error.HTTPError as refusal:
            return json.load(refusal)

    return call


def at_once(work, items):
    with concurrent.futures.ThreadPoolExecutor(40) as pool:
        return list(pool.map(work, items))


def check():
    host = phone()
    host("account/sign_in", email="admin@example.com", password="a-password")
    evening_id = host("evenings/plan", details={"title": "Crowd", "date": "2027-03-01", "stakes": "classic"})
    code = host("evenings/summary", evening_id=evening_id)["code"]

    def walk_in(name, address="203.0.113.1"):
        guest = phone(address)
        assert guest("guests/walk_in", code=code, name=name) is True
        assert guest("guests/take_seat", code=code, name=name) == evening_id
        key = guest("seat_keys/renew")
        assert guest("seat_keys/note_written", key="É " * 50_000) is False
        assert guest("seat_keys/note_written", key=key) is True
        return key

    keys = at_once(walk_in, [str(i).rjust(100, "É") for i in range(150)])
    assert len(set(keys)) == 150

    huge = "É " * 50_000
    assert "No seat has that key" in phone()("seat_keys/use_key", key=huge)["message"]
    replies = at_once(lambda typed: phone()("guests/walk_in", code=typed, name="Jo"), [huge] + ["OOOOOO"] * 999)
    assert replies.count(False) == 50, replies.count(False)
    assert all(reply is False or "Wait ten minutes" in reply["message"] for reply in replies)

    assert set(at_once(lambda key: phone()("seat_keys/use_key", key=key), keys)) == {evening_id}
    keys.append(walk_in("Jo", address="203.0.113.2"))
    assert len(host("seats/guest_list", evening_id=evening_id)["guest_ids"]) == 151
    assert len(host("people/list")) == 1
    return keys


def is_up():
    with contextlib.suppress(OSError):
        return urllib.request.urlopen(f"{URL}/healthz").status == 200


settings = {"ADMIN_EMAIL": "admin@example.com", "ADMIN_PASSWORD": "a-password", "STET_BEHIND_PROXY": "http", "HOSTS": "127.0.0.1"}
with open("log", "w") as log:
    process = subprocess.Popen([os.environ["PROGRAM"]], env={**os.environ, **settings}, stdout=log, stderr=log)
try:
    deadline = time.monotonic() + 30
    while not is_up():
        assert process.poll() is None and time.monotonic() < deadline, "it didn't start"
        time.sleep(0.1)
    keys = check()
finally:
    process.terminate()
    process.wait()

with open("log") as log:
    logged = log.read()
assert not any(key in logged for key in keys)
