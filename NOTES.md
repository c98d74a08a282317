# Notes

## Rules that must always hold
1. A pair of languages is shown as covered exactly when the speech reaches that audience directly
   or through one relay. Two relays are a gap.
2. Nobody has two seats at the same moment, however the plan was reached, and even under two names
   that read the same.
3. Nobody has to produce two languages at once, or a language that they don't speak.
4. Everyone whose absence would break coverage is marked, and nobody else is.
5. Everyone over the daily limit is flagged, and nobody else is.
6. A suggestion never takes a covered pair away from any audience, in any meeting. Nor does it put
   anyone over the daily limit, or further over.
7. No move, swap, edit or removal takes away a seat or a covered pair, in any meeting, without saying
   so, and the counts are exact. A move or a swap that loses a pair, or raises someone's hours to
   more than the limit, gets a red message that says so.
8. A redo names the change, and gives all of its counts and warnings again, in red if they were. An
   undo names the change and gives none.
9. Copying a meeting leaves every other meeting, and its team, as it was. The counts in its message
   are exact, and one `u` takes the whole copy back.
10. Escape closes a menu, a form or the help and changes nothing, however soon the next key follows,
    and that key acts as usual. A terminal sends Alt and a letter as Escape and that letter, so
    that's what they do, and forms have no Alt keys. The one exception is Escape that arrives
    together with `[` or `O` and a letter, which can be taken for a key such as Up.
11. Two people never look the same in the lanes.
12. The saved plan and team sheets say what the screen said, and a failed save never spoils the
    last good one.
13. While the folder can be written to, a change is saved before the screen shows it. So closing the
    window or SIGTERM loses none that was shown, however many keys are waiting. Those are dropped.
14. The program never overwrites a plan that someone else, or an earlier run's rescue, left there.

## Other rules

### Languages and marks
- A meeting's pairs go from each language of its speeches to each of its booths. People who share
  the speaker's language listen to the floor, so that pair needs nobody.
- An interpreter also understands every language that they speak.
- A language is a code of letters, digits and hyphens that begins with a letter. It's kept in
  capitals, and has to be written that way in plan.json.
- A booth has from 1 to a billion listeners, so one that's there only to give relay still needs 1.
- A pair that would fall from direct to relay without someone is still covered, and marks nobody.
- A booth's listeners count once toward a person's total, however many languages they would lose.
- If several booths could give a relay, the lane and the sheets name one, and the lines below the
  lanes list as many as fit.

### Times and hours
- A time or a limit has one or two digits for the hour, and two for the minutes. A form ignores
  spaces around it, and refuses any inside it. A start that could be the afternoon is the first
  mistake that it gives for a time. An end, as in `0:30-2:00`, is never taken for the afternoon.
- The daily limit is from 0:01 to 24:00. Exactly the limit isn't over.
- Until some meeting has a time, neither the screen nor the sheets list anyone's seats and hours.

### Moves, swaps and suggestions
- Taking someone off duty takes just their seat in the shown meeting.
- A swap never leaves a clash. Enter on someone in a booth offers the swaps of that seat. On someone
  who's off duty, it offers every swap that gives them a seat, in any meeting.
- The coordinator may make a move that loses pairs. The menu says so in red first.
- Someone who is already over the limit may be given as many hours as they have, or fewer, with no
  warning. A move or a swap that gives them more warns of it.
- A suggestion is one move or one swap, so a gap that takes two at once to close isn't found. It has
  to help both the meeting that's shown and the plan as a whole. The best ten are listed.
- Changes are ranked by gaps, then by key people, and then by relays, with each pair counting once
  for each listener. A swap isn't suggested if moving just one of the two does as well, and keeps
  to the daily limit.

### Edits, removals and copies
- Someone who's added while the cursor is in a lane joins that booth, if they speak its language.
- A person's edit has to suit every seat of theirs.
- The people of a booth or a meeting that's removed lose that seat. Undo lasts until the program ends.
- An edit loses a pair if it was covered, its meeting still has that language of speeches and that
  booth, and it's now a gap. A renamed meeting is the same meeting. Whoever loses a seat counts once
  as sent off duty, even if they keep another, but someone who is removed from the plan doesn't.
- Someone who's added to a meeting that's longer than the limit counts as newly over it.
- A copy has the original's languages and booths in the same order. It becomes the last meeting, and
  is shown.
- The name that's offered for a copy is the meeting's, a space, and the lowest number from 2 that
  makes it read like no other meeting's. So a copy of "Plenary 2" is offered "Plenary 2 2".

### Names
- Two names are one person when they read the same: case, extra or unusual spaces, invisible
  characters and common look-alikes (’ or ´ for ', a Cyrillic С for a C, Ş for Ș, or the Persian and
  Arabic forms of a letter) make no difference. Word breaks do, and "Ian" and "lan" are two people.
  Real namesakes need something added, such as an initial, and so do "Sıla" and "Sila".
- Meetings' names are compared as people's are. A plan.json with two names that read the same isn't
  opened, and the message gives both. A seat there has to spell its meeting's name exactly.
- A name that's invisible, breaks its line or overrides the text's direction is refused, whether it's
  typed or in plan.json.

### The screen
- Names in the lanes and the off-duty list get 17 columns, or more if they need it and the window has
  room beside all of the meeting's languages and 18 columns for the lanes' ends.
- A name that doesn't fit loses its end. If it would then read like another in those rows, it loses
  its middle instead, and failing that it's numbered, as in "María del Car… #2". The numbers follow
  the plan's order, and can change with the rows. The lines below the lanes have the whole name.
- In a short window, a menu's chosen line, its warnings and its counts get their rows before the list
  of pairs does. A message gets its rows before the lanes and the lines below it do.
- A message lasts six seconds, and so does the warning about an earlier run's second file. If
  plan.json can't be opened, that warning is added to the message that says why.

### The files
- A folder can be open in one window at a time.
- If another program changes plan.json while it's open, the screen says "Not saved" within about a
  second, even if nothing has been edited. If the file is removed, it's put back. Saving also goes on
  if plan.json is given the very plan that's on the screen.
- A run's second file is put back too if it's removed while it's needed. If another program changes
  it, or makes it unwritable, the run leaves it alone and starts one with the lowest free number.
- The team sheets are saved only by `w`. The screen says when they're behind the plan, or when
  another program has changed or removed them.
