import ./model
import ./plan_file

test "a sheet tells each booth whom to listen to, and who can't be spared" {
  text = render(Board(plan_file.sample()))
  expect text.starts_with(
    "Plenary\n=======\nSpeeches in EN, FR, DE, ES, PL.\nNOT COVERED: 1 pair of"
  )
  expect text.contains("""
    DE booth, for 60 listeners
       ! Jonas Weber speaks DE, and understands EN, FR.
           Needed by 60 listeners, for PL→DE.
         Petra Vogel speaks DE, and understands FR, ES.
      From EN: direct (Jonas Weber)
      From FR: direct (Jonas Weber or Petra Vogel)
      From DE: nothing to interpret
      From ES: direct (Petra Vogel)
      From PL: relay (Jonas Weber), listening to the EN booth (Alice Hart)
    """)
  expect text.contains("  !! Alice Hart speaks") and text.contains("  From PL: NOT COVERED")
  expect text.contains("Off duty\n========\nBeatriz Lopes speaks PT, ES, and understands FR.")
}

test "everyone is on the sheets once, and the marks and gaps are the model's" (seed: u64) {
  made = model.random_plan(seed)
  text = render(Board(made))
  for person in made.people {
    is_key = made.meetings.any(
      meeting => not model.pairs_lost_without(made.people, meeting, person.name).is_empty()
    )
    expect text.count("{person.name} speaks") == 1
      and text.contains("! {person.name} speaks") == is_key
  }

  var gaps = 0
  for meeting in made.meetings {
    pairs = meeting.booths.sum(booth => meeting.spoken.count(from => from != booth.language))
    gaps += pairs - model.covered_pairs(made.people, meeting).size
  }

  expect text.count(": NOT COVERED") == gaps
}
