# Reviews

## 2027-01-09, at 153ddf5
One small bug was found, in a very short window. No wrong route, mark or count, lost work, panic or
slow key was found.

### Bugs
1. **In a very short window, a move goes over the daily limit with no warning.**
   - Input: a window of 80 by 10, such as an editor's terminal pane. In the sample, make the Plenary
     `9:00-12:00`, Budget `14:00-17:00` and Fisheries `11:00-15:00`, and set the limit to `5:00`.
     Press Enter on Alice Hart in the Plenary, and Enter again on the first choice.
   - Right answer: the menu first says "Alice Hart would be over the daily limit, with 6:00 hours",
     as it does with 11 rows. README.md says that "the menu warns you in red", NOTES.md says so too,
     and neither gives a smallest window.
   - What it did: the menu had "Bring Alice Hart to Budget EN, giving up no seat", five blank rows
     and no warning. The message was just "Done." Only then did her day say that she was over.
     With 11 rows, the warning is lost too if a long meeting's name makes the choice take two lines.

### For the owner to decide
Each of these follows README.md or NOTES.md, and was seen in the built program.
- **One person can be booked twice under two spellings.** Beside Agnès Nowak, "Agnes Nowak" and
  "Nowak Agnès" are taken as new people, with no warning. So is her name with a look-alike that
  isn't listed, such as an Armenian o. Each can then have a seat at the same time as hers.
- **A copy can come without its team.** In the untouched sample, copying the Plenary to
  `14:00-17:00` seats nobody, since the Plenary has no time. A red message counts the 8 who were left
  out. The ticket says that the team comes along. This is the open question in NOTES.md.
- **A copy can put people further over the limit, with no warning in its message.** In the day
  above, with the usual limit, copy the Plenary to `13:00-17:01`, and that copy to `18:00-23:00`.
  Eight people go from 7:01 hours to 12:01, and the message is just "Copied Plenary 2 as Plenary 2 2,
  with 8 people.", since none is newly over. They keep their `▲`. A menu would warn of the same rise.
- **The warning about a second file can point to older work.** Change plan.json from outside, make
  an edit, put plan.json back as it was, make another edit and quit. plan.json has both edits, and
  plan-unsaved-1.json only the first. Yet the next run says "An earlier run couldn't save its plan,
  and kept it in plan-unsaved-1.json.", and README.md's two `mv` commands go back to the older plan.
- **Quitting doesn't mention sheets that are out of date.** After `w`, `X` and `q`, team-sheets.txt
  still has the removed meeting. The only sign was the faint "sheets not saved" on the screen.

### What was tried
All of it was in the built program, on a pseudo-terminal.
- 48 random days, with about 1,600 copies, moves, swaps, suggestions, edits and removals, and undo
  and redo among them. A model written for this review checked the saved plan, the sheets' routes,
  marks and flags, and the messages' counts of losses and of a copy's people.
- 24 runs of 400 random keys: one at a time, in bursts, and while resizing the window down to one
  column or row. Also keys under an open menu, a paste, a click, and long, wide and odd names.
- A plan.json that was empty, cut short, doubled or in Latin-1, or had a byte-order mark, repeated or
  unknown fields, or odd times and numbers. Links inside and out of the folder, a second window
  through a link, a file cut short or a folder moved while in use, and no terminal.
- Signals, Ctrl-C, Ctrl-Z and closing the window, straight after a copy.
- Days of up to 60 meetings, 24 languages and 800 people. The slowest key took 1.9 seconds.
- Not tried: a full disk, a power cut and unwritable files.

## 2027-01-09, a second review, at 9df3c0b
Four small bugs were found. The two worst need keys that arrive together, as they do while the
program is busy or over a slow link. No wrong route, mark, count or suggestion was found, and no
panic or spoiled file.

"The large day" is the day that test/large.py builds, but with all 800 people also speaking EN.
There, Enter on Room 1's EN booth takes about 1.2 seconds. The window is 80 by 24.

### Bugs
1. **Escape is lost if another key is waiting behind it, so a cancelled move can be made.**
   - Input: in the large day, on Room 1's EN booth, press Enter, Escape, Down and Enter, 0.3 seconds
     apart. That's to change your mind, and open the menu of the person below.
   - Right answer: that person's menu is open and the plan is unchanged, as happens if you wait for
     the first menu before you press Escape.
   - What it did: it ignored Escape and Down, and the last Enter made the first menu's first move.
     The screen said "Done: 4 pairs made direct.", and plan.json had Person 281 in Room 1 EN, with
     8:00 hours, over the limit. `u` is the only way back, if you notice.
   - Escape is lost before `2` or `q` too. The sample shows it if the two keys are sent in one write:
     Enter, then Escape and Down together, and then Enter.
2. **Closing the window can lose an edit that's on the screen, if slow keys are queued behind it.**
   - Input: in the large day, on Room 1's EN booth, press `e` and rename the meeting "Room 1Z". As
     soon as the new name shows, send 40 Enters in one write, as a held key would arrive over a link
     that had stalled. Close the window half a second later.
   - Right answer: plan.json has "Room 1Z". Rule 7 in NOTES.md says that closing the window loses no
     work while the folder can be written to.
   - What it did: it ran on for 5 seconds, and ended with "stopped: the grace period after a signal
     ran out". plan.json still had "Room 1", and there was no second file.
   - With 20 Enters the edit was saved. It was also saved in all ten runs with Enter held at 30 a
     second, though three of those ended with the same message.
3. **Redoing a move loses pairs without saying so.**
   - Input: in the sample, press Enter on Alice Hart, and choose "Take Alice Hart (Plenary EN) off
     duty". A red message says "Done: 3 pairs lost, 3 riskier." Press `u`, and then `r`.
   - Right answer: a red message that counts the 3 pairs. Rule 8 says that no move takes away a
     covered pair without saying so, and a redo has no menu to warn first. Redoing her removal with
     `x` does say "3 pairs lost", in red.
   - What it did: it said "Redone: Take Alice Hart (Plenary EN) off duty.", in green.
4. **A folder whose path ends in `/.` isn't opened.**
   - Input: `tmp/main summit/.`, where summit has a plan.
   - Right answer: it opens, as it does for `summit/`, `./summit` and `.`.
   - What it did: it exited with 1, and "can't lock the folder: "(an invalid path, such as one with a
     name that's empty, . or .., or contains a slash)": the path or the operation is invalid".

### For the owner to decide
Each of these was seen in the built program, and breaks nothing in README.md or NOTES.md.
- **An afternoon typed as `2:00-5:00` is taken for the night, and hides a clash.** In the README's
  day, once Agnès is in the Plenary, copy it to `2:00-5:00`. She comes along, though she's in Budget
  at 14:00-17:00. The time is shown as 02:00-05:00, and nothing asks whether that was meant.
- **`w` overwrites notes that were added to team-sheets.txt by hand.** It doesn't ask, or keep a copy.
  The only sign beforehand is "sheets not saved", which any edit brings up too.
- **Removing someone from the off-duty list doesn't mention their seats elsewhere.** In that day, `x`
  on Nora Quinn in the Plenary's list says just "Removed Nora Quinn from the plan.", and Budget's EN
  booth is down to one person.
- **Clearing a meeting's time clears its people's flags, with no message.** With a limit of 3:30,
  all five in Fisheries are over. With its time left blank, they have 0:00 hours and no `▲`.
- **A private plan's second file isn't private.** With plan.json at mode 600, plan-unsaved-1.json
  and team-sheets.txt were made with 644.

### What was tried
All of it was in the built program, on a pseudo-terminal.
- The menus, which the first review's model didn't check. On 120 random days, a new model checked
  about 3,300 choices and suggestions: which are listed, their order, wording, warnings and counts.
- A read-only plan, folder and sheets, some made writable again while in use. Also an unreadable
  plan, and a limit on a file's size.
- 68 runs with "disk full", an I/O error or a kill injected at a write, a sync or a rename. plan.json
  always opened afterwards. Unless the run was killed, its edits were saved, kept in a second file or
  printed. If the very first sync fails, the program doesn't start.
- Keys typed ahead of a slow one, held keys, and a hangup or SIGTERM among them. The wheel, clicks
  under a menu, pastes of spreadsheet cells, forms in 5 to 8 rows, NO_COLOR and TERM=dumb.
- About 30 odd folder paths, names that look like JSON, and one person on whom 92 pairs depend.
- Speed with 800 long Cyrillic names, and memory over 100 removals (67 MB).
- Not tried: a real power cut or full disk, and a network folder.
