// Which swaps are allowed and which are listed. Each side of a swap is a trade: one person gives
// their offer, and takes the other's.
part of plan

// One side of a swap: a position among the plan's people, and the seat that they give, if any.
pub data Offer { id: Size, seat: Seat? = none }

fn Offer.is_within(self, people: [Interpreter]) -> Bool {
  @id < people.size and not (@seat is some(given) and not people[@id].seats.has(given))
}

// Returns each thing that each person could give in a swap: nothing, or one of their seats.
pub fn Plan.offers(self) -> List<Offer> {
  var offers = List<Offer>()
  for id, person in @people {
    offers.push(Offer { id })
    for seat in person.seats { offers.push(Offer { id, seat }) }
  }

  offers
}

spec fn Plan.rule_allows_trade(self, offer: Offer, wanted: Seat?) -> Bool {
  seat = wanted else return true
  rule_allows_seat(@meetings, @people[offer.id], seat) and every held in @people[offer.id].seats {
    offer.seat == held or not clash(@meetings, held, seat)
  }
}

fn Plan.check_trade(self, offer: Offer, wanted: Seat?) {
  require offer.id < @people.size

  claim succeeds == @rule_allows_trade(offer, wanted)

  seat = wanted else return
  person = @people[offer.id]
  @check_seat(person, seat, beside: person.seats.filter(held => offer.seat != held))
}

// Whether a swap would be a change, suit both people's languages and leave neither with a clash.
pub fn Plan.could_swap(self, a: Offer, b: Offer) -> Bool {
  a.id != b.id and a.seat != b.seat and @suits_trade(a, b.seat) and @suits_trade(b, a.seat)
}

// A quicker `check_trade`, for a seat that someone holds, whose booth is known to exist.
fn Plan.suits_trade(self, offer: Offer, wanted: Seat?) -> Bool {
  claim if wanted is some(seat) and rule_finds_booth(@meetings, seat) {
    result == @rule_allows_trade(offer, wanted)
  }

  seat = wanted else return true
  person = @people[offer.id]
  person.speaks.has(seat.booth)
    and person.seats.all(held => offer.seat == held or not clash(@meetings, held, seat))
}

fn traded(seats: [Seat], given: Seat?, taken: Seat?) -> List<Seat> {
  var after = seats.filter(held => given != held)
  if taken is some(seat) { after.push(seat) }
  after
}
