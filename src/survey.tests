import ./model

test "each pair is direct, relayed or a gap, as the model says" (seed: u64) {
  made = model.random_plan(seed)
  for meeting in made.meetings {
    found = Survey(made.people, meeting)
    covered = model.covered_pairs(made.people, meeting)
    for row, booth in meeting.booths {
      for column, from in meeting.spoken {
        link = found.lanes[row][column]
        if from == booth.language {
          expect link is :floor
        } else if model.booths_following(made.people, meeting, [from]).has(booth.language) {
          expect link is :covered(:direct(_), _)
        } else if covered.has((from, booth.language)) {
          expect link is :covered(:relay(_, _), _)
        } else {
          expect link is :gap
        }
      }
    }
  }
}

test "a person's dependents are the listeners who lose a language without them" (seed: u64) {
  made = model.random_plan(seed)
  for meeting in made.meetings {
    found = Survey(made.people, meeting)
    for at, member in found.team {
      lost = model.pairs_lost_without(made.people, meeting, made.people[member.id].name)
      losers = meeting.booths.filter(booth => lost.any(((_, to)) => to == booth.language))
      expect found.dependents[at] == losers.sum(booth => Int(booth.listeners))
    }
  }
}

test "the random plans have every kind of link" {
  var links = List<Link>()
  for seed in 0..50 {
    made = model.random_plan(u64(seed))
    for meeting in made.meetings {
      for lane in Survey(made.people, meeting).lanes { links.extend(lane) }
    }
  }

  expect links.count(link => link is :gap) > 10
  expect links.count(link => link is :covered(:relay(_, _), [_, _])) > 10
  expect links.count(link => link is :covered(_, [])) > 10
}

test "the busy plans have relays with a choice of booths, and of people at each end" {
  var choices = List<List<model.Relay>>()
  for seed in 0..50 {
    made = model.busy_plan(u64(seed))
    meeting = made.meetings[0]
    for booth in meeting.booths {
      for from in meeting.spoken {
        if model.interpreters(made.people, meeting, from, booth.language).is_empty() {
          choices.push(model.relays(made.people, meeting, from, booth.language))
        }
      }
    }
  }

  expect choices.count(relays => relays.size > 1) > 10
  expect choices.count(relays => relays is [only] and only.givers.size > 1) > 10
  expect choices.count(relays => relays is [only] and only.takers.size > 1) > 10
}

expect [0, 1, 99, 100].map(count => mark_for(count, 100).sign) == ["", "!", "!", "!!"]
