#!/usr/bin/env python3
"""Works through the sample conference in the built program."""
import json
import pathlib
import shutil

from terminal import DOWN, ESCAPE, Terminal

readme = (pathlib.Path(__file__).parent.parent / "README.md").read_text(encoding="utf-8")

# The README's first example runs as it's shown.
picture = readme.split("The screen begins like this:\n\n")[1].split("\n\n")[0].splitlines()
terminal = Terminal("--sample", "summit")
terminal.press("", "q quit")
top = terminal.screen().splitlines()[: len(picture)]
assert ["    " + line.rstrip() for line in top] == picture, top
terminal.press("s", "Swap Agnès Nowak (Budget FR) and Claire Dubois (Plenary FR)")
terminal.press("\r", "Done: 1 pair covered, 3 safer.")
terminal.press("w", "sheets saved")
terminal.quit()

with open("summit/team-sheets.txt", encoding="utf-8") as file:
    plenary = file.read().split("Budget")[0]
assert "Agnès Nowak" in plenary and "NOT COVERED" not in plenary, plenary

terminal = Terminal("summit")
terminal.press("", "! Agnès Nowak")
terminal.quit()

# The window is closed straight after an edit that plan.json can't take.
terminal = Terminal("summit")
terminal.press("", "Plenary")
with open("summit/plan.json", "a") as file:
    file.write("\n")
terminal.press("X", "Removed Plenary")
terminal.close_window()

with open("summit/plan-unsaved-1.json", encoding="utf-8") as file:
    assert [meeting["name"] for meeting in json.load(file)["meetings"]] == ["Budget", "Fisheries"]

# Escape cancels even if the next key arrives with it, and that key acts as usual.
terminal = Terminal("--sample", "hurried")
terminal.press("", "Plenary")
terminal.quit()
sample = pathlib.Path("hurried/plan.json").read_bytes()

terminal = Terminal("hurried")
terminal.press("", "Plenary")
terminal.press(DOWN + "\r", "╭ Move Alice Hart")
terminal.press(ESCAPE + DOWN, "Tom Reed speaks EN")
terminal.press("\r", "╭ Move Tom Reed")
terminal.quit(ESCAPE + "q")

terminal = Terminal("hurried")
terminal.press("", "Plenary")
terminal.press("eZ", "PlenaryZ")
terminal.press(ESCAPE + "2", "Nora Quinn")
terminal.quit()
assert pathlib.Path("hurried/plan.json").read_bytes() == sample

# The README's hand-written day opens.
pathlib.Path("by-hand").mkdir()
example = readme[readme.index("\n    {\n") : readme.index("\n    }\n")] + "}"
pathlib.Path("by-hand/plan.json").write_text(example, encoding="utf-8")
terminal = Terminal("by-hand")
terminal.press(DOWN, "Plenary FR at 09:00-12:00, then Budget EN at 14:00-17:00. 6:00 hours.")
terminal.quit()

# The program saved this folder before meetings had times. Its sheets come out as they did then.
before = pathlib.Path(__file__).with_name("before-times")
pathlib.Path("old").mkdir()
shutil.copyfile(before / "plan.json", "old/plan.json")
terminal = Terminal("old")
terminal.press("w", "sheets saved")
terminal.quit()
for name in ["plan.json", "team-sheets.txt"]:
    assert pathlib.Path("old", name).read_bytes() == (before / name).read_bytes(), name
