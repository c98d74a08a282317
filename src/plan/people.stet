// Adding, editing and removing a person.
part of plan

spec fn Plan.rule_allows_person(self, person: Interpreter, replacing: Size?) -> Bool {
  names.is_readable(person.name)
    and person.speaks.size > 0
    and rule_finds_no_repeats(person.speaks + person.understands)
    and every seat in person.seats { rule_allows_seat(@meetings, person, seat) }
    and has_no_clash(@meetings, person.seats)
    and every id, other in @people {
      replacing == id or names.key(other.name) != names.key(person.name)
    }
}

fn Plan.check_person(self, person: Interpreter, replacing: Size?) {
  claim succeeds == @rule_allows_person(person, replacing)

  if not names.is_readable(person.name) { fail Refusal.unreadable_name }
  key = names.key(person.name)
  for id, other in @people {
    if replacing != id and @name_keys[id] == key { fail Refusal.name_taken(other.name) }
  }

  if person.speaks.is_empty() { fail Refusal.speaks_nothing(person.name) }
  check_no_repeats(person.speaks + person.understands)
  for index, seat in person.seats { @check_seat(person, seat, beside: person.seats[..index]) }
}

pub fn Plan.add_person(edit self, take person: Interpreter) {
  claim succeeds == (old self).rule_allows_person(old person, none)
  claim @people == if succeeds { old @people + [old person] } else { old @people }
  claim @meetings == old @meetings and @settings() == (old self).settings()

  @check_person(person, replacing: none)
  @name_keys.push(names.key(person.name))
  @people.push(person)
}

pub fn Plan.replace_person(edit self, id: Size, take person: Interpreter) {
  require id < @people.size

  claim succeeds == (old self).rule_allows_person(old person, id)
  claim @meetings == old @meetings and @settings() == (old self).settings()
  claim @people.size == old @people.size
  claim every other, was in old @people {
    @people[other] == if succeeds and other == id { old person } else { was }
  }

  @check_person(person, replacing: id)
  @name_keys[id] = names.key(person.name)
  @people[id] = person
}

pub fn Plan.remove_person(edit self, id: Size) {
  require id < @people.size

  claim @people == (old @people).without(id)
  claim @meetings == old @meetings and @settings() == (old self).settings()

  _ = @name_keys.remove(id)
  _ = @people.remove(id)
}
