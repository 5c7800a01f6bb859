const noon = Span { start: 720, end: 750 }

fn one_showing(roles: Size) -> Seats { Seats.new(List.filled(roles, noon)) }

test "one person can't cover two roles of a showing" {
  expect cast_seats(one_showing(2), [[7], [7]], []) == [some(7), none]
}

test "wishes are kept where they can be" {
  expect cast_seats(one_showing(2), [[0, 1], [0, 1]], [(0, 1)]) == [some(1), some(0)]
  expect cast_seats(one_showing(2), [[0, 1], [1]], [(0, 1), (1, 5)]) == [some(0), some(1)]
}

test "one person can play showings that follow each other, but not ones that overlap" {
  expect cast_seats(Seats.new([noon, Span { start: 750, end: 780 }]), [[0], [0]], [])
    == [some(0), some(0)]
  expect cast_seats(Seats.new([noon, Span { start: 749, end: 780 }]), [[0], [0]], [])
    == [some(0), none]
}

test "someone can be taken out of two short showings to play a long one" {
  seats = Seats.new([noon, Span { start: 760, end: 790 }, Span { start: 700, end: 800 }])
  expect cast_seats(seats, [[0, 1], [0, 1], [0]], []) == [some(1), some(1), some(0)]
}

test "a role is fragile if its understudy can't be spared from another" {
  seats = one_showing(3)
  choices: List<List<Size>> = [[0, 1], [1], [2, 3]]
  expect fragile_seats(seats, choices, cast_seats(seats, choices, [])) == [true, true, false]
}

// Tries every way to give the roles different people, none of whom is `taken`.
fn can_cast(choices: [List<Size>], taken: [Size]) -> Bool {
  first = choices.first() else return true
  first.any(it => not taken.has(it) and can_cast(choices[1..], copy taken + [it]))
}

type Person = Int where 0 <= it <= 5
type Role = Int where 0 <= it <= 3

test "for one showing, it agrees with trying every cast" (
  skills: [[Bool; 6]; 4],
  plan: List<(Role, Person)>,
) {
  var choices: List<List<Size>> = [[], [], [], []]
  for role, row in skills {
    for person, is_cleared in row {
      if is_cleared { choices[role].push(person) }
    }
  }

  seats = one_showing(4)
  cast = cast_seats(seats, choices, plan.map(((role, person)) => (Size(role), Size(person))))
  expect not cast.has(none) == can_cast(choices, [])
  if cast.has(none) { return }

  is_fragile = fragile_seats(seats, choices, cast)
  for person in 0..6 {
    is_needed = cast.find(some(person)) is some(seat) and is_fragile[seat]
    expect is_needed == not can_cast(choices, [person])
  }
}

data Drawn { start: Person, length: Role, people: [Person; 2] }

test "however showings overlap, no seat is left open while someone is free for it" (
  drawn: [Drawn; 9],
) {
  spans = drawn.map(it => Span { start: it.start, end: it.start + it.length + 1 })
  choices = drawn.map(it => it.people.map(person => Size(person)))
  cast = cast_seats(Seats.new(spans), choices, [])
  for seat, holder in cast {
    for person in choices[seat] {
      var clashes = 0
      for other, span in spans {
        if cast[other] == person and span.overlaps(spans[seat]) { clashes += 1 }
      }

      if holder is none { expect clashes > 0 }
      if holder == person { expect clashes == 1 }
    }
  }
}

test "a seat goes back to whoever is wished for it, once they're free" {
  choices: List<List<Size>> = [[0, 1], [1, 2], [3]]
  cast: Cast = [some(1), some(2), none]
  expect grant_wishes(one_showing(3), choices, cast, [(1, 1), (1, 2), (0, 0), (2, 3)])
    == [some(0), some(1), none]
}
