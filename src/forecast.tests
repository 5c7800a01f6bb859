import random
import ./worlds { World, slotted_park, world }

// Two shows of one role, at any hours around three midnights. Nobody is planned, so only a
// rehearsal renews anyone.
fn night_park(edit rng: random.Rng) -> World {
  parts = List.filled_by(6, part => "P{part % 3},S{part / 3},Lead,{rng.between(-1, 3)}")
  var rows = List<Text>()
  for day in 0..4 {
    for start in [0, 1, 22, 23] {
      end = (start + rng.between(1, 3)) % 24
      rows.push("{day},{start}:00,{end}:00,S{rng.below(2)},,")
    }
  }

  world(parts, rows)
}

test "a forecast counts on just those who are cleared already, or have been rehearsed by then" (
  seed: Int,
) {
  var rng = random.new(seed), plan = Plan {}
  park = night_park(edit rng)
  outlook = park.outlook()
  for _ in 0..rng.below(5) {
    block = rng.below(park.blocks.size)
    before = Place { block, seat: rng.below(park.blocks[block].seats.size) }
    parts = park.company.roles[outlook.seat(before).role].parts
    plan.rehearsals.push(Rehearsal { part: parts[rng.below(parts.size)], before })
  }

  for index, found in outlook.follow(plan).assessments {
    for at, seat in park.blocks[index].seats {
      able = park.company.roles[seat.role].parts.filter(part => {
        park.clearances[part].is_cleared(seat.day)
          or plan.rehearsals.any(
            it => it.part == part and outlook.deadline(it).start <= seat.span.start
          )
      })

      expect found.choices[at] == able.map(part => park.company.parts[part].performer)
    }
  }
}

test "a day that's like an earlier one, or nearly, is judged as it would be afresh" (seed: Int) {
  var rng = random.new(seed), rows = List<Text>(), plan = Plan {}
  parts = List.filled_by(6, part => "P{part % 2},S{part / 2},Lead,{rng.between(3, 9)}")
  for day in 0..8 {
    for show in 0..3 {
      start = if rng.chance(0.1) { 1 } else { show + 1 }
      end = if rng.chance(0.1) { 5 } else { show + 3 }
      planned = if rng.chance(0.1) { 1 } else { 0 }
      rows.push("{day},{start}:00,{end}:00,S{show},Lead,P{planned}")
    }

    if rng.chance(0.2) {
      plan.swaps.push(Swap { performer: 1, place: Place { block: day, seat: 0 } })
    }
  }

  park = world(parts, rows)
  for day, found in park.outlook().follow(plan).assessments {
    block = park.blocks[day]
    expect found
      == coverage.explain(block, coverage.judge(block, found.choices, plan.swaps_in(day)))
  }
}

test "a call clears people from its end, and keeps them out of the shows that it overlaps" (
  seed: Int,
) {
  var rng = random.new(seed), rows = List<Text>(), plan = Plan {}
  for day in 0..4 {
    for start in [1, 21, 23] {
      rows.push("{day},{start}:00,{(start + rng.between(1, 2)) % 24}:00,S{rng.below(2)},,")
    }
  }

  park = night_park(edit rng).with_slots(rows)
  for _ in 0..rng.below(5) {
    slot = rng.below(park.slots.size)
    plan.added.push(Attendance { slot, part: 3 * park.slots[slot].show + rng.below(3) })
  }

  for index, found in park.outlook().follow(plan).assessments {
    for at, seat in park.blocks[index].seats {
      able = park.company.roles[seat.role].parts.filter(part => {
        is_taught =
          plan.added.any(it => it.part == part and park.slots[it.slot].span.end <= seat.span.start)
        is_busy = plan.added.any(
          it => it.part % 3 == part % 3 and park.slots[it.slot].span.overlaps(seat.span)
        )
        (park.clearances[part].is_cleared(seat.day) or is_taught) and not is_busy
      })

      expect found.choices[at] == able.map(part => park.company.parts[part].performer)
    }
  }
}

// Who could play each of the showings of a show with one role.
fn able(park: World, plan: Plan = Plan {}) -> List<List<Size>> {
  park.outlook().follow(plan).assessments.map(found => found.choices[0])
}

test "a booking is held, unless that person is away or the plan drops it" {
  park = world(["A,Show,X,-1", "B,Show,X,-1"], ["2,10:00,11:00,Show,,"], "B,1970-01-02,")
    .with_slots(["0,8:00,9:00,Show,X,A", "1,8:00,9:00,Show,X,B"])
  expect able(park) == [[0]]
  expect able(park, Plan { dropped: [Attendance { slot: 0, part: 0 }] }) == [[]]
}

test "a call renews from its own date, and never from before the last renewal" {
  showings: List<Text> = ["10,10:00,11:00,Show,,", "11,10:00,11:00,Show,,"]
  expect able(world(["A,Show,X,-1"], showings).with_slots(["0,23:00,01:00,Show,X,A"])) == [[0], []]
  expect able(world(["A,Show,X,10"], showings).with_slots(["-1,23:00,01:00,Show,X,A"])) == [[0], []]
}
