#!/usr/bin/env python3
"""Has a crowd walk in at the built server, which uses several cores, and then floods its door."""
import concurrent.futures
from built_server import outcome, running, signed_in, visitor

VENUE = "203.0.113.1"


def at_once(work, items):
    with concurrent.futures.ThreadPoolExecutor(40) as pool:
        return list(pool.map(work, items))


def check():
    host = signed_in("admin", VENUE)
    evening_id = host("evenings/plan", details={"title": "Crowd", "date": "2027-03-01", "stakes": "classic"})
    code = host("evenings/summary", evening_id=evening_id)["code"]

    def walk_in(name, address=VENUE):
        guest = visitor(address)
        assert guest("guests/walk_in", code=code, name=name) is True
        assert guest("guests/take_seat", code=code, name=name) == evening_id
        key = guest("seat_keys/renew")
        assert guest("seat_keys/note_written", key="É " * 50_000) is False
        assert guest("seat_keys/note_written", key=key) is True
        return key

    keys = at_once(walk_in, [str(i).rjust(100, "É") for i in range(150)])
    assert len(set(keys)) == 150

    huge = "É " * 50_000
    assert "No seat has that key" in outcome(visitor(VENUE), "seat_keys/use_key", key=huge)
    replies = at_once(lambda typed: outcome(visitor(VENUE), "guests/walk_in", code=typed, name="Jo"), [huge] + ["OOOOOO"] * 999)
    assert replies.count(False) == 50, replies.count(False)
    assert all(reply is False or "Wait ten minutes" in reply for reply in replies)

    assert set(at_once(lambda key: visitor(VENUE)("seat_keys/use_key", key=key), keys)) == {evening_id}
    keys.append(walk_in("Jo", address="203.0.113.2"))
    assert len(host("seats/guest_list", evening_id=evening_id)["guest_ids"]) == 151
    assert len(host("people/list")) == 1
    return keys


settings = {"ADMIN_EMAIL": "admin@example.com", "ADMIN_PASSWORD": "a-password", "STET_BEHIND_PROXY": "http", "HOSTS": "127.0.0.1"}
with open("log", "w") as log, running(log, **settings):
    keys = check()

with open("log") as log:
    logged = log.read()
assert not any(key in logged for key in keys)
