#!/usr/bin/env python3
"""Times each command on ten meetings in 24 languages, with 800 interpreters."""
import json
import os
import random
import time

from terminal import DOWN, END, UP, Terminal

LANGUAGES = "BG CS DA DE EL EN ES ET FI FR GA HR HU IT LT LV MT NL PL PT RO SK SL SV".split()
ROOMS = [f"Room {number}" for number in range(1, 11)]


def interpreter(rng, number, language, room):
    known = rng.sample(["EN", "FR", "DE"], 1) + rng.sample(LANGUAGES, 3)
    known = [code for code in dict.fromkeys(known) if code != language]
    active = rng.randrange(2)
    person = {
        "name": f"Person {number}",
        "speaks": [language] + known[:active],
        "understands": known[active:],
    }
    return person | ({"seat": {"meeting": room, "booth": language}} if room else {})


def conference():
    """Returns a new plan with no times, three people in each booth and 80 off duty."""
    rng = random.Random(1)
    seats = [(language, room) for room in ROOMS for language in LANGUAGES for _ in range(3)]
    seats += [(rng.choice(LANGUAGES), None) for _ in range(80)]
    meetings = [
        {
            "name": room,
            "spoken": LANGUAGES,
            "booths": [{"language": code, "listeners": rng.randint(5, 90)} for code in LANGUAGES],
        }
        for room in ROOMS
    ]
    people = [interpreter(rng, number, *seat) for number, seat in enumerate(seats)]
    return {"meetings": meetings, "interpreters": people}


def day():
    """Returns a new conference in five sittings. Most people have three seats, for six hours."""
    plan = conference()
    for index, meeting in enumerate(plan["meetings"]):
        meeting["time"] = f"{8 + index // 2 * 2}:00-{10 + index // 2 * 2}:00"
    for person in plan["interpreters"]:
        if seat := person.pop("seat", None):
            first = ROOMS.index(seat["meeting"])
            person["seats"] = [seat | {"meeting": ROOMS[(first + step) % 10]} for step in (0, 2, 4)]
    return plan


def english_day():
    """Returns a new day in which everyone speaks EN, so an EN booth has the slowest menu of all."""
    plan = day()
    for person in plan["interpreters"]:
        if "EN" not in person["speaks"]:
            person["speaks"].append("EN")
            person["understands"] = [code for code in person["understands"] if code != "EN"]
    return plan


def make_folder(folder, plan):
    os.mkdir(folder)
    with open(f"{folder}/plan.json", "w") as file:
        json.dump(plan, file)


def time_steps(folder, steps):
    """Opens the folder, prints how long each step's keys take to show its text, and quits."""
    terminal = Terminal(folder, columns=200, rows=50)
    for name, keys, expected in steps:
        start = time.monotonic()
        terminal.press(keys, expected, seconds=20)
        print(f"{folder}, {name}: {time.monotonic() - start:.2f} s")
    terminal.quit()


def work_on_conference(folder):
    make_folder(folder, conference())
    steps = [
        ("start", "", "Person 0"),
        ("suggest", "s", "Suggestions for Room 1"),
        ("exchange", "\r", "Done"),
        ("undo", "u", "Undone"),
        ("menu of people", "1" + DOWN * 20 + "\r", "Bring someone to Room 1 EN"),
        ("move", "\r", "Done"),
        ("menu of places", "\r", "╭ Move Person"),
        ("sheets", "\rw", "sheets saved"),
        ("edit", "2e\r\r\x15EN 50\r\r", "people sent off duty"),
        ("removal", "X", "Removed Room 2"),
        ("copy", "c\r\r", "Copied Room 3 as Room 3 2, with 0 people"),
        ("undo", "u", "Undone: Copy Room 3"),
    ]
    time_steps(folder, steps)
    with open(f"{folder}/team-sheets.txt", encoding="utf-8") as file:
        assert file.read().count(" speaks ") == 800

    # A second meeting is removed after another program has changed plan.json.
    terminal = Terminal(folder, columns=200, rows=50)
    terminal.press("", "Room 1")
    with open(f"{folder}/plan.json", "a") as file:
        file.write("\n")
    terminal.press("X", "Kept in plan-unsaved-1.json", seconds=20)
    terminal.close_window()
    with open(f"{folder}/plan-unsaved-1.json", encoding="utf-8") as file:
        kept = json.load(file)
    assert len(kept["meetings"]) == 8 and len(kept["interpreters"]) == 800


def work_on_day(folder):
    make_folder(folder, day())
    steps = [
        ("start", "", "Room 1 08:00-10:00"),
        ("copy", "c\r18:00-20:00\r", "Room 1 2, with 216 people: 216 people newly over the limit."),
        ("undo", "u", "Undone: Copy Room 1"),
        ("suggest", "s", "Suggestions for Room 1"),
        ("exchange", "\r", "Done"),
        ("undo", "u", "Undone"),
        ("menu of people", "1" + DOWN * 50 + "\r", "Bring someone to Room 1 EN"),
        ("move", "\r", "Done"),
        ("menu of places", "\r", "╭ Move Person"),
        ("sheets", "\rw", "sheets saved"),
        ("off duty", "1" + END + UP * 100 + "\r", "╭ Move Person"),
        ("limit", "\rh\x155:59\r", "people newly over the limit"),
        ("time", "1e\r\r\r\x15\r", "people sent off duty"),
    ]
    time_steps(folder, steps)


def end_while_busy(folder, end):
    """Ends the program while many slow keys are waiting behind an edit, which has to be kept."""
    make_folder(folder, english_day())
    terminal = Terminal(folder)
    terminal.press("", "Room 1")
    terminal.press(DOWN * 50, "→EN, for")
    terminal.press("eZ\r\r\r\r", "Room 1Z 08:00")
    terminal.press("\r" * 100, "")
    time.sleep(0.5)
    start = time.monotonic()
    end(terminal)
    print(f"{folder}: {time.monotonic() - start:.2f} s")

    terminal = Terminal(folder)
    terminal.press("", "Room 1Z", seconds=20)
    terminal.quit()


work_on_conference("conference")
work_on_day("day")
end_while_busy("closed", Terminal.close_window)
end_while_busy("terminated", Terminal.terminate)
