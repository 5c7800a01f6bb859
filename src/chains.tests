import random

// Tries every way to fill the seats that come after those of `holders`.
fn can_cast(spans: [Span], choices: [List<Size>], holders: [Size] = []) -> Bool {
  next = spans.get(holders.size) else return true
  choices[holders.size].any(person => {
    for seat, holder in holders {
      if holder == person and spans[seat].overlaps(next) { return false }
    }

    can_cast(spans, choices, copy holders + [person])
  })
}

fn recast_all(spans: [Span], choices: [List<Size>], wishes: [(Size, Size)] = []) -> List<Size>? {
  chain: List<Size> = List.filled_by(spans.size, seat => seat)
  seats = Seats.new(spans)
  found = try recast(seats, choices, casting.cast_seats(seats, choices, wishes), chain, wishes)
  found.map(((_, performer)) => performer)
}

test "it finds a cast just if there is one, and grants each wish that it can" (seed: Int) {
  var rng = random.new(seed)
  for _ in 0..20 {
    var spans = List<Span>()
    for start in List.filled_by(6, _ => rng.below(6)).sorted() {
      spans.grow_by(rng.between(1, 2), Span { start, end: start + rng.between(1, 3) })
    }

    var choices = spans.map(_ => Set.of(List.filled_by(4, _ => Size(rng.below(6)))).keys())
    wishes = List.filled_by(8, _ => (Size(rng.below(spans.size)), Size(rng.below(6))))
    found = recast_all(spans, choices, wishes)
    expect (found is not none) == can_cast(spans, choices)

    holders = found else continue
    expect can_cast(spans, holders.map(it => List.filled(1, it)))
    for (seat, performer) in wishes {
      var granted = copy choices
      granted[seat].retain(it => it == performer)
      if can_cast(spans, granted) { choices = granted }
    }

    for seat, holder in holders { expect choices[seat].has(holder) }
  }
}

// Each showing overlaps the next, and has some roles that any of the people `first..end` can play.
data Pool { roles: Size, first: Size, end: Size }

fn has_cast(pools: [Pool]) -> Bool {
  var spans = List<Span>(), choices = List<List<Size>>()
  for start, pool in pools {
    spans.grow_by(pool.roles, Span { start, end: start + 2 })
    choices.grow_by(pool.roles, List.filled_by(pool.end - pool.first, it => Size(pool.first + it)))
  }

  recast_all(spans, choices) is not none
}

test "a chain that's one person short is seen to be, though it has too many casts to try" {
  // The first showing leaves three of its people for the second, and the third leaves four.
  roles = each(7, 8)
  expect has_cast([
    Pool { roles: 7, first: 0, end: 10 },
    Pool { roles, first: 0, end: 20 },
    Pool { roles: 6, first: 10, end: 20 },
  ]) == (roles == 7)
}

test "a shortage at either end of a long run of easy showings is seen at once" {
  people = each(7, 8)
  var pools = List.filled(4, Pool { roles: 4, first: 0, end: 30 })
  pools.grow_by(2, Pool { roles: 4, first: 0, end: people })
  if each(false, true) { pools.reverse() }
  expect has_cast(pools) == (people == 8)
}

test "seats that are found to be overstretched can't all be filled" (seed: Int) {
  var rng = random.new(seed), search = Search {}, spans = List<Span>()
  for start in List.filled_by(6, _ => rng.below(6)).sorted() {
    spans.grow_by(rng.between(1, 2), Span { start, end: start + rng.between(1, 3) })
  }

  choices = spans.map(_ => Set.of(List.filled_by(3, _ => Size(rng.below(5)))).keys())
  for seat, span in spans {
    search.seats.push(ChainSeat {
      time: number_of(edit search.times, span),
      choices: choices[seat],
    })
  }

  search.people.grow_to(5, Person { may_play: [true; most_showings] })
  if search.overstretched() is some(seats) {
    expect not can_cast(seats.map(at => spans[at]), seats.map(at => choices[at]))
  }
}

test "a shortage that no one moment has is seen, though many people are alike" {
  // Nobody can be in more than two of the shorter showings, so the 24 roles take all 14 people.
  times = [(0, 5), (2, 7), (4, 11), (6, 9), (8, 11), (10, 17)]
  left_out: List<List<Size>> = [[0, 1, 2, 3], [], [], [4, 5, 6, 7, 8, 9, 10], [], [11, 12, 13]]
  absent = each(0, 4, 11, 14)
  var spans = List<Span>(), choices = List<List<Size>>()
  for show, (start, end) in times {
    people =
      List.filled_by(14, it => Size(it)).filter(it => it != absent and not left_out[show].has(it))
    spans.grow_by(4, Span { start, end })
    choices.grow_by(4, people)
  }

  expect (recast_all(spans, choices) is not none) == (absent == 14)
}
