#!/usr/bin/env python3
"""Starts the built server on data that was saved before seats had names, before guests, and before
apostrophes, dashes and U+2800 were compared as they are now.

In the first, the accounts ann, bo and cy are named Ann, Ann and ÁNN. They have seats at the admin's
two evenings, "Ended" and "Under way". Each tree has both Rhône and Rhone, and bottle 1 is from the
first. They have guessed Rhône, France and Rhone. The second has just one evening of the admin's.

The third has an evening on the classic map, with "Chateauneuf du Pape" and U+2800 added under Rhône.
Its guests are in KEYS. Bottle 1 is revealed, and bottle 2, from that first village, is being tasted.
"""
import os, pathlib, tarfile
from built_server import outcome, running, signed_in, visitor

KEYS = {"O'Brien": "KRVYPCYKANNM", "O’Brien": "U6HQPAXXCJNH", "\u2800": "X4DMMKVDDC4F"}


def check_standings(host, evening_id, expected):
    rows = host("standings/table_for", evening_id=evening_id)["rows"]
    found = [(row["taster"]["name"], row["total"]) for row in rows]
    assert found == expected, found


def check_top_scores(host, evening_id, best_possible, to_play_for):
    for found in [host("standings/table_for", evening_id=evening_id), host("room/now", evening_id=evening_id)["standings"]]:
        assert (found["best_possible"], found.get("to_play_for")) == (best_possible, to_play_for), found


for folder in ["before_seat_names", "before_guests", "before_look_alikes"]:
    os.mkdir(folder, 0o700)
    with tarfile.open(pathlib.Path(__file__).with_name(f"{folder}.tar.gz")) as archive:
        archive.extractall(folder)

with running(DATA="before_seat_names"):
    host = signed_in("admin")
    ids = {evening["details"]["title"]: evening["id"] for evening in host("evenings/mine")}
    check_standings(host, ids["Ended"], [("Ann", 10), ("Ann (2)", 4), ("ÁNN (3)", 2)])
    check_top_scores(host, ids["Ended"], 10, None)
    check_top_scores(host, ids["Under way"], 0, 10)  # Its tree has no village yet.

    # The twins can still be guessed, added to and copied.
    evening_id = ids["Under way"]
    places = {place["name"]: place["id"] for place in host("places/list", evening_id=evening_id)}
    bo = signed_in("bo")
    bo("guessing/guess", evening_id=evening_id, number=1, place_id=places["Rhone"], remark="")
    host("places/add", evening_id=evening_id, parent_id=places["Rhone"], name="Cornas")
    copy_id = host("evenings/plan", details={"title": "Copy", "date": "2027-03-01", "stakes": "classic"})
    host("planting/copy_tree", evening_id=copy_id, source_id=evening_id)
    assert host("places/list", evening_id=copy_id) == host("places/list", evening_id=evening_id)

    seen = {"number": 1, "contents": {"place_id": places["Rhône"], "label": ""}}
    host("serving/reveal_bottle", evening_id=evening_id, seen=seen)
    bo("account/rename", name={"was": "Ann", "now": "Bo"})

# Seats are only named once.
with running(DATA="before_seat_names"):
    check_standings(host, evening_id, [("Ann", 10), ("Ann (2)", 2), ("ÁNN (3)", 2)])
    check_top_scores(host, evening_id, 10, 0)
    assert [evening["is_accounts_only"] for evening in host("evenings/mine")].count(False) == 1  # the copy

# An older evening is for accounts only, until its host says otherwise.
with running(DATA="before_guests"):
    host, gil = signed_in("admin"), visitor()
    [evening] = host("evenings/mine")
    assert evening["is_accounts_only"]
    assert "for accounts only" in outcome(gil, "guests/walk_in", code=evening["code"], name="Gil")

    host("seats/set_accounts_only", evening_id=evening["id"], is_on=False)
    assert gil("guests/walk_in", code=evening["code"], name="Gil")
    gil("guests/take_seat", code=evening["code"], name="Gil")
    check_standings(host, evening["id"], [("Gil", 0)])

# Seats and places that now read the same, or as empty, are kept, and the evening plays on.
with running(DATA="before_look_alikes"):
    host, cy = signed_in("admin"), visitor()
    [evening] = host("evenings/mine")
    evening_id = evening["id"]
    check_standings(host, evening_id, [("O'Brien", 20), ("O’Brien", 10), ("\u2800", 0)])
    places = {place["name"]: place["id"] for place in host("places/list", evening_id=evening_id)}
    assert len(places) == 103 and "\u2800" in places

    for name, place in zip(KEYS, ["Châteauneuf-du-Pape", "Chateauneuf du Pape", "\u2800"]):
        guest = visitor()
        guest("seat_keys/use_key", key=KEYS[name])
        assert guest("guests/who")["guest"]["name"] == name
        guest("guessing/guess", evening_id=evening_id, number=2, place_id=places[place], remark="")

    ids = {taster["name"]: taster["id"] for taster in host("seats/guest_list", evening_id=evening_id)["seated"]}
    for seat in ["removed", "seated"]:
        host("seats/set_seat", evening_id=evening_id, taster_id=ids["O’Brien"], seat=seat)
    assert cy("guests/walk_in", code=evening["code"], name="Cy")
    cy("guests/take_seat", code=evening["code"], name="Cy")

    seen = {"number": 2, "contents": {"place_id": places["Chateauneuf du Pape"], "label": ""}}
    host("serving/reveal_bottle", evening_id=evening_id, seen=seen)
    check_standings(host, evening_id, [("O’Brien", 30), ("O'Brien", 26), ("\u2800", 6), ("Cy", 0)])
