#!/usr/bin/env python3
"""Sends the largest menu that the limits allow through each route of the built server."""
import datetime
import json
import os
import subprocess
import time
import urllib.request

ADMIN = "the admin's token for this script"
NIGHTS = ["monday", "tuesday", "wednesday", "thursday", "friday", "saturday", "sunday"]

# Each character of these takes twelve bytes once JSON has escaped it.
FOODS = [chr(0x1F345 + n) * 100 for n in range(20)]
DINNERS = [chr(0x1F370 + n) * 100 for n in range(7)]


def call(method, path, body=None):
    request = urllib.request.Request(
        os.environ["URL"] + path,
        method=method,
        data=None if body is None else json.dumps(body).encode(),
        headers={"authorization": f"Bearer {ADMIN}", "content-type": "application/json"},
    )
    began = time.monotonic()
    with urllib.request.urlopen(request, timeout=30) as reply:
        text = reply.read()
    print(f"{method} {path}: {len(text)} bytes in {(time.monotonic() - began) * 1000:.0f} ms")
    return json.loads(text) if text.startswith(b"{") else None


def wait_for_server():
    for _ in range(300):
        try:
            return call("GET", "/healthz")
        except OSError:
            time.sleep(0.1)
    raise SystemExit("the server didn't start")


def set_limits(max_reheats, keep_days=1000):
    for food in FOODS:
        call("PUT", "/foods", {"name": food, "keep_days": keep_days, "max_reheats": max_reheats})


def largest_menu(source_of):
    """Each dinner sets aside every food, and takes every food from its source, if it has one."""
    return {"name": DINNERS[0], "dinners": [{
        "name": name,
        "night": NIGHTS[at],
        "sets_aside": [{"food": food, "grams": 1_000_000} for food in FOODS],
        "takes": [{"food": food, "from": DINNERS[source_of(at)], "grams": 166_666}
                  for food in FOODS if source_of(at) is not None],
    } for at, name in enumerate(DINNERS)]}


def begin_week(menu_id, monday, time_zone="UTC"):
    call("POST", f"/menus/{menu_id}/publish")
    week = call("POST", "/weeks", {"menu_id": menu_id, "starts_on": monday, "time_zone": time_zone})
    return f"/weeks/{week['id']}"


def test_longest_chain():
    menu_id = call("POST", "/menus", largest_menu(lambda at: (at - 1) % 7))["id"]
    menu = f"/menus/{menu_id}"
    assert len(call("GET", f"{menu}/check")["losses"]) == 140  # It's a ring.

    saved = call("PUT", menu, largest_menu(lambda at: at - 1 if at else None))
    assert call("GET", menu) == saved
    history = call("GET", f"{menu}/check")["meals"][6]["takes"][19]["history"]
    assert history == {"age_days": 6, "reheats": 6, "days_left": 994, "reheats_left": 994}

    week = begin_week(menu_id, "2999-01-07")
    shown = call("POST", f"{week}/skip", {"night": "monday"})
    assert len(shown["losses"]) == 120 and len(shown["offers"]["shopping"]["items"]) == 20
    assert shown["offers"]["order"]["drops"] == [DINNERS[6]]
    assert call("POST", f"{week}/accept", {"offer": shown["offers"]["order"]["id"]})["losses"] == []


def test_longest_search():
    """Any of six dinners may go on any of six nights, and each such order fails only at the end."""
    menu_id = call("POST", "/menus", largest_menu(lambda at: 0 if at else None))["id"]
    week = begin_week(menu_id, "2999-01-14")
    for night in NIGHTS[1:6]:
        call("POST", f"{week}/skip", {"night": night})
    for night in reversed(NIGHTS[:6]):  # A move opens its night again.
        call("POST", f"{week}/move", {"dinner": DINNERS[0], "to": night})

    set_limits(max_reheats=0)
    offers = call("GET", week)["offers"]
    assert offers["order"] is None and len(offers["shopping"]["items"]) == 20
    assert call("POST", f"{week}/accept", {"offer": offers["shopping"]["id"]})["losses"] == []


def test_most_dead_ends():
    """Two dinners draw on all five others, so few failed orders have their cause in common."""
    set_limits(max_reheats=1000)
    menu = largest_menu(lambda at: 0 if at >= 5 else None)
    for dinner in menu["dinners"]:
        for at, taken in enumerate(dinner["takes"]):
            taken["from"] = DINNERS[at % 5]
    week = begin_week(call("POST", "/menus", menu)["id"], "2999-01-21")

    set_limits(max_reheats=0)
    offers = call("GET", week)["offers"]
    assert offers["order"] is None and len(offers["shopping"]["items"]) == 40


def test_most_purchases():
    """All that six dinners take is bought, and five of them are then put off by a night."""
    set_limits(max_reheats=1000)
    menu_id = call("POST", "/menus", largest_menu(lambda at: 0 if at else None))["id"]
    week = begin_week(menu_id, "2999-01-28")

    set_limits(max_reheats=1000, keep_days=0)
    shopping = call("GET", week)["offers"]["shopping"]
    assert len(shopping["items"]) == 120 and len(shopping["totals"]) == 120
    call("POST", f"{week}/accept", {"offer": shopping["id"]})
    for night in reversed(NIGHTS[1:6]):
        offers = call("POST", f"{week}/move", {"dinner": DINNERS[6], "to": night})["offers"]

    assert len(offers["shopping"]["items"]) == 100
    assert call("POST", f"{week}/accept", {"offer": offers["shopping"]["id"]})["losses"] == []


def test_largest_totals():
    """Six dinners need every food, which keeps for all of them, and then for three at a time."""
    set_limits(max_reheats=1000)
    menu_id = call("POST", "/menus", largest_menu(lambda at: 0 if at else None))["id"]
    week = begin_week(menu_id, "2999-02-04")
    call("POST", f"{week}/skip", {"night": "monday"})

    for keep_days, nights in [(5, ["tuesday"]), (2, ["tuesday", "friday"])]:
        set_limits(max_reheats=1000, keep_days=keep_days)
        shopping = call("GET", week)["offers"]["shopping"]
        assert shopping["totals"] == [{"food": food, "grams": 999_996 // len(nights), "night": night}
                                      for night in nights for food in FOODS]
    mended = call("POST", f"{week}/accept", {"offer": shopping["id"]})
    assert mended["losses"] == []
    assert [entry["night"] for entry in mended["purchases"]] == ["tuesday"] * 60 + ["friday"] * 60


def begin_this_week():
    """Returns a week in which each dinner draws on Monday's, and tonight's place in it."""
    set_limits(max_reheats=1000)
    menu_id = call("POST", "/menus", largest_menu(lambda at: 0 if at else None))["id"]

    # It's about noon in this zone, so the date won't change during the test.
    now = datetime.datetime.now(datetime.timezone.utc)
    tonight = now.weekday()
    monday = now.date() - datetime.timedelta(days=tonight)
    return begin_week(menu_id, monday.isoformat(), f"Etc/GMT{now.hour - 12:+d}"), tonight


def test_fullest_fridge():
    """Each line of this week's fridge has a report, and Monday's have a gram for coming dinners."""
    week, tonight = begin_this_week()
    for at in reversed(range(tonight + 1)):
        removed = 1_000_000 - (0 if at else 166_666 * tonight + 1)
        for food in FOODS:
            report = {"dinner": DINNERS[at], "food": food, "set_aside": 1_000_000, "removed": removed}
            shown = call("POST", f"{week}/fridge", report)

    assert len(shown["fridge"]) == 20 * (tonight + 1) and len(shown["losses"]) == 20 * (6 - tonight)
    if tonight < 6:
        shopping = shown["offers"]["shopping"]
        assert [item["grams"] for item in shopping["items"] if item["top_up"]] == [166_665] * 20
        mended = call("POST", f"{week}/accept", {"offer": shopping["id"]})
        assert mended["losses"] == [] and len(mended["purchases"]) == 20 * (6 - tonight)
        assert [entry["grams"] for entry in mended["purchases"] if entry["top_up"]] == [166_665] * 20
    call("DELETE", week)


def test_most_finds():
    """Tonight's dinner is cooked with a gram of each food, and then the rest turns up."""
    week, tonight = begin_this_week()
    if tonight == 0:
        return  # Monday's dinner takes nothing.

    used = 166_666 * (tonight - 1) + 1
    for at, set_aside in [(0, used), (tonight, 1_000_000), (0, 1_000_000)]:
        for food in FOODS:
            report = {"dinner": DINNERS[at], "food": food, "set_aside": set_aside}
            shown = call("POST", f"{week}/fridge", report)

    assert [loss["grams_short"] for loss in shown["losses"]] == [166_665] * 20
    assert [(line["used"], line["reserved"]) for line in shown["fridge"][:20]] == [
        (used, 166_666 * (6 - tonight))] * 20


def test_fullest_page():
    """Each menu on a page is checked as it's listed."""
    menu = largest_menu(lambda at: at - 1 if at else None)
    for _ in range(100 - len(call("GET", "/menus")["items"])):
        call("POST", "/menus", menu)

    for max_reheats, valid in [(1000, True), (0, False)]:
        set_limits(max_reheats)
        assert [item["valid"] for item in call("GET", "/menus")["items"]] == [valid] * 100


server = subprocess.Popen([os.environ["PROGRAM"]], env={**os.environ, "ADMIN_TOKEN": ADMIN})
try:
    wait_for_server()
    set_limits(max_reheats=1000)
    test_longest_chain()
    test_longest_search()
    test_most_dead_ends()
    test_most_purchases()
    test_largest_totals()
    test_fullest_fridge()
    test_most_finds()
    test_fullest_page()
finally:
    server.terminate()
    server.wait()
