import random
import ./casting { Span }
import ./clearance { Session }
import ./planner
import ./worlds { World, staggered, staggered_lines, world }

type Person = Int where 0 <= it <= 6
type Hour = Int where 1 <= it <= 5
type Length = Int where 1 <= it <= 3

// Three people are listed for a role, unless two of them are the same. The second may be planned.
data DrawnRole { people: [Person; 3], has_lapsed: [Bool; 3], is_planned: Bool }
data DrawnShow { start: Hour, length: Length, roles: [DrawnRole; 2] }

// Each show that isn't `unscheduled` has one showing. With `all_at_once`, they end together.
fn park_of(shows: [DrawnShow], all_at_once: Bool, unscheduled: [Size] = []) -> World {
  var parts = Map<Text, Text>(), rows = List<Text>()
  for number, show in shows {
    end = if all_at_once { 9 } else { show.start + show.length }
    for index, role in show.roles {
      title = "S{number},R{index}"
      for at, person in role.people {
        part = "P{person},{title}"
        parts[part] = "{part},{if role.has_lapsed[at] { -1 } else { 9 }}"
      }

      planned = if role.is_planned { "P{role.people[1]}" } else { "" }
      if not unscheduled.has(number) { rows.push("0,{show.start}:00,{end}:00,{title},{planned}") }
    }
  }

  world(parts.values(), rows)
}

fn reviewed(park: World) -> List<Assessment> { review(park.company, park.clearances, park.blocks) }

// Tries every way to fill some seats, around the people who are `busy` at certain times.
fn can_cast(park: World, seats: [Seat], busy: [(Size, Span)] = []) -> Bool {
  seat = seats.first() else return true
  park.company.roles[seat.role].parts.any(part => {
    person = park.company.parts[part].performer
    park.clearances[part].is_cleared(0)
      and not busy.any(((other, span)) => other == person and span.overlaps(seat.span))
      and can_cast(park, seats[1..], copy busy + [(person, seat.span)])
  })
}

fn seats_of(block: Block, showings: [Showing]) -> List<Seat> {
  showings.flat_map(it => copy block.seats[it.first_seat..it.end_seat])
}

// The showings that have a whole cast when all that could be cast alone first compete for people.
fn covered_at_first(park: World, block: Block, found: Assessment) -> List<Showing> {
  choices: List<List<Size>> = List.filled_by(block.seats.size, at => {
    own = seats_of(block, [block.showings[block.showing_of(at)]])
    if can_cast(park, own) { found.choices[at] } else { [] }
  })

  cast = casting.cast_seats(block.layout, choices, block.wishes())
  block.showings.filter(it => not cast[it.first_seat..it.end_seat].has(none))
}

test "for shows that are all on at once, it agrees with trying every cast" (shows: [DrawnShow; 4]) {
  park = park_of(shows, all_at_once: true)
  block = park.blocks[0]
  found = reviewed(park)[0]
  var going = covered_at_first(park, block, found)
  for showing in block.showings.sorted_by(it => (it.span.start, it.show)) {
    if not going.has(showing) and can_cast(park, seats_of(block, copy going + [showing])) {
      going.push(showing)
    }
  }

  for number, showing in block.showings {
    expect (found.covers[number] != :uncovered) == going.has(showing)
    if not going.has(showing) { continue }
    has_spares = found.cast[showing.first_seat..showing.end_seat].all(holder => {
      holder is some(absent) and can_cast(park, seats_of(block, going), [(absent, showing.span)])
    })

    expect (found.covers[number] == :safe) == has_spares
  }
}

data Outcome { show: Size, cover: Cover, cast: Cast, is_fragile: List<Bool> }

fn outcomes(park: World) -> List<Outcome> {
  var all = List<Outcome>()
  for index, found in reviewed(park) {
    for number, it in park.blocks[index].showings {
      all.push(Outcome {
        show: it.show,
        cover: found.covers[number],
        cast: copy found.cast[it.first_seat..it.end_seat],
        is_fragile: copy found.is_fragile[it.first_seat..it.end_seat],
      })
    }
  }

  all
}

test "taking the lost shows off the schedule changes nothing for the rest" (shows: [DrawnShow; 4]) {
  before = outcomes(park_of(shows, all_at_once: true))
  lost = before.filter(it => it.cover == :uncovered).map(it => it.show)
  expect outcomes(park_of(shows, all_at_once: true, unscheduled: lost))
    == before.filter(it => it.cover != :uncovered)
}

test "in a chain too, the rest get the cast that's found without the lost shows" (
  shows: [DrawnShow; 6],
) {
  before = outcomes(park_of(shows, all_at_once: false))
  lost = before.filter(it => it.cover == :uncovered).map(it => it.show)
  rest = park_of(shows, all_at_once: false, unscheduled: lost)
  expect outcomes(rest) == before.filter(it => it.cover != :uncovered)
}

test "in a chain, no show is lost that had a cast, or that those left free could play" (
  shows: [DrawnShow; 6],
) {
  park = park_of(shows, all_at_once: false)
  for index, found in reviewed(park) {
    block = park.blocks[index]
    var busy = List<(Size, Span)>(), lost = List<Showing>()
    for number, showing in block.showings {
      if found.covers[number] == :uncovered {
        lost.push(showing)
      } else {
        cast = found.cast[showing.first_seat..showing.end_seat]
        busy.extend(cast.map(holder => (holder else panic("it's covered"), showing.span)))
      }
    }

    for showing in lost {
      expect not covered_at_first(park, block, found).has(showing)
      expect not can_cast(park, seats_of(block, [showing]), busy)
    }
  }
}

test "a chain whose cast a fresh search misses goes on, with or without a lost show" {
  parts: List<Text> = [
    "A,Early,X,9", "A,Early,Y,9", "D,Early,Y,9", "A,Late,X,9", "D,Late,X,9", "B,Late,Y,9",
    "A,Late,Y,9", "B,Long,X,9", "A,Long,X,9", "A,Long,Y,9", "C,Long,Y,9", "A,Lost,X,9",
    "A,Lost,Y,9",
  ]

  chain: List<Text> = ["0,1:00,2:00,Early,,", "0,2:00,3:00,Late,,", "0,1:00,3:00,Long,,"]
  alone = reviewed(world(parts, chain))[0]
  expect alone.shortfall > 0 and alone.covers == [:fragile, :fragile, :fragile]
  expect reviewed(world(parts, chain + ["0,1:00,2:00,Lost,,"]))[0].covers
    == [:fragile, :fragile, :uncovered, :fragile]
}

// Checks what was found for a park's only block against trying every cast.
fn expect_no_cast_missed(park: World, found: Assessment) {
  block = park.blocks[0]
  going = block.showings.filter(it => found.covers[block.showing_of(it.first_seat)] != :uncovered)
  for showing in block.showings {
    with_it = block.showings.filter(it => it == showing or going.has(it))
    expect can_cast(park, seats_of(block, with_it)) == going.has(showing)
  }

  all_day = Span { start: 0, end: 24 * 60 }
  for person in 0..park.company.performers.size {
    var needs_them = List<Seat>(), others = List<Seat>()
    for at, seat in block.seats {
      if not going.any(it => it.has_seat(at)) { continue }
      if found.cast[at] == person and found.is_fragile[at] {
        needs_them.push(seat)
      } else {
        others.push(seat)
      }
    }

    expect can_cast(park, others, [(person, all_day)])
    for seat in needs_them {
      with_it = (copy others + [seat]).sorted_by(it => it.span.start)
      expect not can_cast(park, with_it, [(person, all_day)])
    }
  }
}

test "in a chain of up to six shows, none is lost and no role is fragile if a cast exists" (
  seed: Int,
) {
  var rng = random.new(seed)
  for most_roles in [1, 2, 2, 3, 4] {
    park = staggered(edit rng, most_roles)
    expect_no_cast_missed(park, reviewed(park)[0])
  }
}

test "nor is a cast missed in such a chain once the suggested rehearsals are held" (seed: Int) {
  var rng = random.new(seed)
  var park = staggered(edit rng, most_roles: each(2, 3), last_days: [-1, 9, 9, 9, 9, 9, 9, 9])
  best = planner.best_plan(park.outlook(), 2)
  for rehearsal in best.plan.rehearsals {
    park.clearances[rehearsal.part].record(Session {
      day: 0,
      activity: :rehearsal(:all_in_effect),
      is_completed: true,
    })
  }

  expect_no_cast_missed(park, best.assessments[0])
}

fn covered(park: World) -> List<Outcome> { outcomes(park).filter(it => it.cover != :uncovered) }

test "in a chain of any length, the rest fare just as they would without a hopeless show" (
  seed: Int,
) {
  var rng = random.new(seed)
  for shows in [4, 7, 12, 20, 20] {
    (parts, rows) = staggered_lines(edit rng, shows, most_roles: 3)
    hopeless = rng.below(shows)
    all_parts = parts + ["P0,S{hopeless},Twin,9", "P0,S{hopeless},Other twin,9"]
    expect covered(world(all_parts, rows))
      == covered(world(all_parts, rows.filter(row => not row.contains(",S{hopeless},"))))
  }
}

test "a short chain fares the same beside a long one that has nobody in common with it" (
  seed: Int,
) {
  var rng = random.new(seed)
  (parts, rows) = staggered_lines(edit rng, shows: 6, most_roles: 3)
  (other_parts, other_rows) = staggered_lines(edit rng, shows: 20, most_roles: 3)
  both = world(copy parts + renamed(other_parts), copy rows + renamed(other_rows))
  expect covered(both).filter(it => it.show < 6) == covered(world(parts, rows))
}

fn renamed(lines: [Text]) -> List<Text> { lines.map(it => it.replace("P", "Q").replace("S", "T")) }
