#!/usr/bin/env python3
"""Times each command on ten meetings in 24 languages, with 800 interpreters."""
import json
import os
import random
import time

from terminal import Terminal

LANGUAGES = "BG CS DA DE EL EN ES ET FI FR GA HR HU IT LT LV MT NL PL PT RO SK SL SV".split()
DOWN = "\x1b[B"
rng = random.Random(1)


def interpreter(number, language, meeting):
    known = rng.sample(["EN", "FR", "DE"], 1) + rng.sample(LANGUAGES, 3)
    known = [code for code in dict.fromkeys(known) if code != language]
    active = rng.randrange(2)
    person = {
        "name": f"Person {number}",
        "speaks": [language] + known[:active],
        "understands": known[active:],
    }
    return person | ({"seat": {"meeting": meeting, "booth": language}} if meeting else {})


names = [f"Room {number}" for number in range(1, 11)]
seats = [(language, name) for name in names for language in LANGUAGES for _ in range(3)]
seats += [(rng.choice(LANGUAGES), None) for _ in range(80)]
meetings = [
    {
        "name": name,
        "spoken": LANGUAGES,
        "booths": [{"language": code, "listeners": rng.randint(5, 90)} for code in LANGUAGES],
    }
    for name in names
]
os.mkdir("large")
with open("large/plan.json", "w") as file:
    people = [interpreter(number, *seat) for number, seat in enumerate(seats)]
    json.dump({"meetings": meetings, "interpreters": people}, file)

terminal = Terminal("large", columns=200, rows=50)
for name, keys, expected in [
    ("start", "", "Person 0"),
    ("suggest", "s", "Suggestions for Room 1"),
    ("exchange", "\r", "Done"),
    ("undo", "u", "Undone"),
    ("menu of people", "1" + DOWN * 20 + "\r", "Bring someone to Room 1 EN"),
    ("move", "\r", "Done"),
    ("menu of places", "\r", "╭ Move Person"),
    ("sheets", "\rw", "sheets saved"),
    ("edit", "2e\r\r\x15EN 50\r\r", "people sent off duty"),
    ("removal", "X", "Removed Room 2"),
    ("copy", "c\r\r", "Copied Room 3 as Room 3 2, with 0 people"),
    ("undo", "u", "Undone: Copy Room 3"),
]:
    start = time.monotonic()
    terminal.press(keys, expected, seconds=20)
    print(f"{name}: {time.monotonic() - start:.2f} s")
terminal.quit()

with open("large/team-sheets.txt", encoding="utf-8") as file:
    assert file.read().count(" speaks ") == 800

terminal = Terminal("large", columns=200, rows=50)
terminal.press("", "Room 1")
with open("large/plan.json", "a") as file:
    file.write("\n")
terminal.press("X", "Kept in plan-unsaved-1.json", seconds=20)
terminal.close_window()

with open("large/plan-unsaved-1.json", encoding="utf-8") as file:
    kept = json.load(file)
assert len(kept["meetings"]) == 8 and len(kept["interpreters"]) == 800

# The same conference as a day of five sittings. Most people have three seats, for six hours.
for index, meeting in enumerate(meetings):
    meeting["time"] = f"{8 + index // 2 * 2}:00-{10 + index // 2 * 2}:00"
for person in people[:720]:
    seat = person.pop("seat")
    first = names.index(seat["meeting"])
    person["seats"] = [seat | {"meeting": names[(first + step) % 10]} for step in (0, 2, 4)]
os.mkdir("day")
with open("day/plan.json", "w") as file:
    json.dump({"meetings": meetings, "interpreters": people}, file)

terminal = Terminal("day", columns=200, rows=50)
for name, keys, expected in [
    ("start", "", "Room 1 08:00-10:00"),
    ("copy", "c\r18:00-20:00\r", "Room 1 2, with 216 people: 216 people newly over the limit."),
    ("undo", "u", "Undone: Copy Room 1"),
    ("suggest", "s", "Suggestions for Room 1"),
    ("exchange", "\r", "Done"),
    ("undo", "u", "Undone"),
    ("menu of people", "1" + DOWN * 50 + "\r", "Bring someone to Room 1 EN"),
    ("move", "\r", "Done"),
    ("menu of places", "\r", "╭ Move Person"),
    ("sheets", "\rw", "sheets saved"),
    ("off duty", "1\x1b[F" + "\x1b[A" * 100 + "\r", "╭ Move Person"),
    ("limit", "\rh\x155:59\r", "people newly over the limit"),
    ("time", "1e\r\r\r\x15\r", "people sent off duty"),
]:
    start = time.monotonic()
    terminal.press(keys, expected, seconds=20)
    print(f"day, {name}: {time.monotonic() - start:.2f} s")
terminal.quit()

# Once everyone speaks EN, the menu of an EN booth is the slowest of all. The program is ended while
# many such keys are waiting behind an edit.
for person in people:
    if "EN" not in person["speaks"]:
        person["speaks"].append("EN")
        person["understands"] = [code for code in person["understands"] if code != "EN"]
for folder, end in [("closed", Terminal.close_window), ("terminated", Terminal.terminate)]:
    os.mkdir(folder)
    with open(f"{folder}/plan.json", "w") as file:
        json.dump({"meetings": meetings, "interpreters": people}, file)

    terminal = Terminal(folder)
    terminal.press("", "Room 1")
    terminal.press(DOWN * 50, "→EN, for")
    terminal.press("eZ\r\r\r\r", "Room 1Z 08:00")
    terminal.press("\r" * 100, "")
    time.sleep(0.5)
    start = time.monotonic()
    end(terminal)
    print(f"day, {folder}: {time.monotonic() - start:.2f} s")

    terminal = Terminal(folder)
    terminal.press("", "Room 1Z", seconds=20)
    terminal.quit()
