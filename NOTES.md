# Notes

## Open questions about the spec
- **Do meetings have times?** The spec speaks only of simultaneous meetings. So a plan is one
  sitting, and all of its meetings run at once. The morning and the afternoon are two plans.
- **How many listeners are "many"?** 100 or more, unless the coordinator sets another number for
  the plan.
- **May a booth work back into a second language (retour)?** No: the spec says that each booth
  speaks one language.
- **How many people fit in a booth, and how many does it need?** The spec gives neither, so any
  number may sit there. Someone who is alone in a booth is marked like any other key person.

## Rules that must always hold
1. A pair of languages is shown as covered exactly when the speech reaches that audience directly
   or through one relay. Two relays are a gap.
2. Nobody is in two meetings at once.
3. Nobody has to produce two languages at once, or a language that they don't speak.
4. Everyone whose absence would break coverage is marked, and nobody else is.
5. A suggested exchange never takes a covered pair away from any audience, in any meeting.
6. The saved plan and team sheets say what the screen said, and a failed save never spoils the
   last good one.
