# Reviews

## 2027-01-09, at 153ddf5
One small bug was found, in a very short window. No wrong route, mark or count, lost work, panic or
slow key was found.

### Bugs
1. **In a very short window, a move goes over the daily limit with no warning.**
   - Input: a window of 80 by 10, such as an editor's terminal pane. In the sample, make the Plenary
     `9:00-12:00`, Budget `14:00-17:00` and Fisheries `11:00-15:00`, and set the limit to `5:00`.
     Press Enter on Alice Hart in the Plenary, and Enter again on the first choice.
   - Right answer: the menu first says "Alice Hart would be over the daily limit, with 6:00 hours",
     as it does with 11 rows. README.md says that "the menu warns you in red", NOTES.md says so too,
     and neither gives a smallest window.
   - What it did: the menu had "Bring Alice Hart to Budget EN, giving up no seat", five blank rows
     and no warning. The message was just "Done." Only then did her day say that she was over.
     With 11 rows, the warning is lost too if a long meeting's name makes the choice take two lines.

### For the owner to decide
Each of these follows README.md or NOTES.md, and was seen in the built program.
- **One person can be booked twice under two spellings.** Beside Agnès Nowak, "Agnes Nowak" and
  "Nowak Agnès" are taken as new people, with no warning. So is her name with a look-alike that
  isn't listed, such as an Armenian o. Each can then have a seat at the same time as hers.
- **A copy can come without its team.** In the untouched sample, copying the Plenary to
  `14:00-17:00` seats nobody, since the Plenary has no time. A red message counts the 8 who were left
  out. The ticket says that the team comes along. This is the open question in NOTES.md.
- **A copy can put people further over the limit, with no warning in its message.** In the day
  above, with the usual limit, copy the Plenary to `13:00-17:01`, and that copy to `18:00-23:00`.
  Eight people go from 7:01 hours to 12:01, and the message is just "Copied Plenary 2 as Plenary 2 2,
  with 8 people.", since none is newly over. They keep their `▲`. A menu would warn of the same rise.
- **The warning about a second file can point to older work.** Change plan.json from outside, make
  an edit, put plan.json back as it was, make another edit and quit. plan.json has both edits, and
  plan-unsaved-1.json only the first. Yet the next run says "An earlier run couldn't save its plan,
  and kept it in plan-unsaved-1.json.", and README.md's two `mv` commands go back to the older plan.
- **Quitting doesn't mention sheets that are out of date.** After `w`, `X` and `q`, team-sheets.txt
  still has the removed meeting. The only sign was the faint "sheets not saved" on the screen.

### What was tried
All of it was in the built program, on a pseudo-terminal.
- 48 random days, with about 1,600 copies, moves, swaps, suggestions, edits and removals, and undo
  and redo among them. A model written for this review checked the saved plan, the sheets' routes,
  marks and flags, and the messages' counts of losses and of a copy's people.
- 24 runs of 400 random keys: one at a time, in bursts, and while resizing the window down to one
  column or row. Also keys under an open menu, a paste, a click, and long, wide and odd names.
- A plan.json that was empty, cut short, doubled or in Latin-1, or had a byte-order mark, repeated or
  unknown fields, or odd times and numbers. Links inside and out of the folder, a second window
  through a link, a file cut short or a folder moved while in use, and no terminal.
- Signals, Ctrl-C, Ctrl-Z and closing the window, straight after a copy.
- Days of up to 60 meetings, 24 languages and 800 people. The slowest key took 1.9 seconds.
- Not tried: a full disk, a power cut and unwritable files.
