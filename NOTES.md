# Notes

## Open questions about the spec
- Rule 12 has a gap that the terminal leaves. Escape, `[` and a letter are how it sends keys such as
  Up, and so are Escape, `O` and some letters. If all three arrive together, they're taken for such
  a key. Neither `[` nor `O` does anything in the lanes, so it takes a slip. Is that good enough?

## Rules that must always hold
1. A pair of languages is shown as covered exactly when the speech reaches that audience directly
   or through one relay. Two relays are a gap.
2. Nobody has two seats at the same moment, however the plan was reached, and even under two names
   that read the same.
3. Nobody has to produce two languages at once, or a language that they don't speak.
4. Everyone whose absence would break coverage is marked, and nobody else is.
5. A suggested exchange never takes a covered pair away from any audience, in any meeting.
6. The saved plan and team sheets say what the screen said, and a failed save never spoils the
   last good one.
7. While the folder can be written to, closing the window or SIGTERM loses no change that the
   screen has shown, however many keys are waiting. The program never overwrites a plan that someone
   else, or an earlier run's rescue, left there.
8. No move, swap, edit or removal takes away a seat or a covered pair, in any meeting, without saying
   so, whether it's made or redone, and the counts are exact.
9. Two people never look the same in the lanes.
10. Everyone over the daily limit is flagged, and nobody else. No suggestion puts anyone over it, or
    further over.
11. Copying a meeting leaves every other meeting, and its team, as it was. The counts in its message
    are exact, and one `u` takes the whole copy back.
12. A menu or a form that's cancelled with Escape changes nothing, however soon the next key follows.
13. No move or swap, made or redone, loses a pair or raises someone's hours to more than the limit
    without a red message that says so.

## Other rules
- A plan is one day. Two meetings clash if their times overlap, and one may start as another ends. A
  meeting with no time clashes with every other, and adds nothing to anyone's hours.
- A time or a limit has one or two digits for the hour, and two for the minutes. A form ignores
  spaces around it, and refuses any inside it. A start that could be the afternoon is the first
  mistake that it gives for a time. An end, as in `0:30-2:00`, is never taken for the afternoon.
- A move takes away just the person's seats in that meeting and in those that clash. Taking someone
  off duty takes just their seat in the shown meeting.
- A swap trades one seat for one, or hands one to someone who's off duty for it, and never leaves a
  clash. Enter on someone in a booth offers the swaps of that seat. On someone who's off duty, it
  offers every swap that gives them a seat, in any meeting.
- If a new or cleared time makes someone's seats clash, they lose the one in the edited meeting.
- A copy has the original's languages of speeches, booths and listeners, in the same order. It
  becomes the last meeting and is shown, and has no tie to the original.
- Each of the original's people gets the same booth in the copy, unless a seat of theirs clashes with
  it. Their seat in the original counts too, so nobody comes along if the two meetings overlap, or if
  either has no time. A clash never refuses the copy, and going over the limit keeps nobody out.
- The name that's offered for a copy is the meeting's, a space, and the lowest number from 2 that
  makes it read like no other meeting's. So a copy of "Plenary 2" is offered "Plenary 2 2".
- A copy's message counts the people seated in it. It's red, and counts them too, if any were left
  out or are newly over the limit. Redoing a copy gives all of those counts again.
- A person's edit has to suit every seat of theirs.
- The daily limit is 7:00 unless it's set, from 0:01 to 24:00. Exactly the limit isn't over.
- A menu warns of a change that raises someone's hours to more than the limit, and such a change is
  never suggested. The message after it names each of those people with their hours, even one who
  was over already. Someone who is over may be given as many hours as they have, or fewer.
- Until some meeting has a time, neither the screen nor the sheets list anyone's seats and hours.
- "Many" listeners are 100 or more, unless the coordinator sets another number for the plan.
- A booth speaks one language, and never works back into a second (retour).
- Any number of people may sit in a booth. Someone who is alone in one is marked like any other key
  person.
- Two names are one person when they read the same: case, extra or unusual spaces, invisible
  characters and common look-alikes (’ or ´ for ', a Cyrillic С for a C, Ş for Ș, or the Persian and
  Arabic forms of a letter) make no difference. Accents, word breaks and word order do, so "Rene Li",
  "René Li" and "Li René" are three people. So are "Ian" and "lan". Real namesakes need something
  added, such as an initial, and so do "Sıla" and "Sila".
- A meeting's pairs go from each language of its speeches to each of its booths. People who share
  the speaker's language listen to the floor, so that pair needs nobody.
- An interpreter also understands every language that they speak.
- A language is a code of letters, digits and hyphens that begins with a letter. It's kept in
  capitals, and has to be written that way in plan.json.
- Meetings' names are compared as people's are. A plan.json with two names that read the same isn't
  opened, and the message gives both. A seat there has to spell its meeting's name exactly.
- A name that's invisible, breaks its line or overrides the text's direction is refused, whether it's
  typed or in plan.json.
- A booth has from 1 to a billion listeners, so one that's there only to give relay still needs 1.
- A pair that would fall from direct to relay without someone is still covered, and marks nobody.
- A booth's listeners count once toward a person's total, however many languages they would lose.
- Names in the lanes and the off-duty list get 17 columns, or more if they need it and the window has
  room beside all of the meeting's languages and 18 columns for the lanes' ends.
- A name that doesn't fit loses its end. If it would then read like another in those rows, it loses
  its middle instead, and failing that it's numbered, as in "María del Car… #2". The numbers follow
  the plan's order, and can change with the rows. The lines below the lanes have the whole name.
- If several booths could give a relay, the lane and the sheets name one, and the lines below the
  lanes list as many as fit.
- A suggestion is one move or one swap, so a gap that takes two at once to close isn't found. It has
  to help both the meeting that's shown and the plan as a whole. The best ten are listed.
- Changes are ranked by gaps, then by key people, and then by relays, with each pair counting once
  for each listener. A swap isn't suggested if moving just one of the two does as well, and keeps
  to the daily limit.
- The coordinator may make a move that loses pairs. The menu says so in red first.
- In a short window, a menu's chosen line, its warnings and its counts get their rows before the list
  of pairs does. A message gets its rows before the lanes and the lines below it do.
- An edit loses a pair if it was covered, its meeting still has that language of speeches and that
  booth, and it's now a gap. A renamed meeting is the same meeting. Whoever loses a seat counts once
  as sent off duty, even if they keep another, but someone who is removed from the plan doesn't.
- An edit also counts those who are newly over the limit, including someone who's added to a meeting
  that's longer than it. Redoing an edit gives its counts again, and undoing gives none.
- Redoing a move, a swap or a suggestion names it, and gives all the counts and warnings of its
  first message, in red if that was.
- Someone who's added while the cursor is in a lane joins that booth, if they speak its language.
- The people of a booth or a meeting that's removed lose that seat. Undo lasts until the program ends.
- Escape closes a menu, a form or the help, and the next key acts as usual. A terminal sends Alt and
  a letter as Escape and that letter, so that's what they do, and forms have no Alt keys.
- A folder can be open in one window at a time.
- If another program changes plan.json while it's open, the file is left alone and the screen says
  "Not saved" within about a second, even if nothing has been edited. If the file is removed, it's
  put back. Saving also goes on if plan.json is given the very plan that's on the screen.
- A run's second file is put back too if it's removed while it's needed. If another program changes
  it, or makes it unwritable, the run leaves it alone and starts one with the lowest free number.
- A change is saved before the screen shows it. After SIGTERM or a closed window, keys that are
  still waiting are dropped.
- The warning about an earlier run's second file lasts six seconds, as other messages do. If
  plan.json can't be opened, it's added to the message that says why.
- The team sheets are saved only by `w`. The screen says when they're behind the plan, or when
  another program has changed or removed them.
