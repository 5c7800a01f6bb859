import random
import ./worlds { World, world }

// Two shows of one role, at any hours around three midnights. Nobody is planned, so only a
// rehearsal renews anyone.
fn night_park(edit rng: random.Rng) -> World {
  parts = List.filled_by(6, part => "P{part % 3},S{part / 3},Lead,{rng.between(-1, 3)}")
  var rows = List<Text>()
  for day in 0..4 {
    for start in [0, 1, 22, 23] {
      end = (start + rng.between(1, 3)) % 24
      rows.push("{day},{start}:00,{end}:00,S{rng.below(2)},,")
    }
  }

  world(parts, rows)
}

test "a forecast counts on just those who are cleared already, or have been rehearsed by then" (
  seed: Int,
) {
  var rng = random.new(seed), plan = Plan {}
  park = night_park(edit rng)
  outlook = park.outlook()
  for _ in 0..rng.below(5) {
    block = rng.below(park.blocks.size)
    before = Place { block, seat: rng.below(park.blocks[block].seats.size) }
    parts = park.company.roles[outlook.seat(before).role].parts
    plan.rehearsals.push(Rehearsal { part: parts[rng.below(parts.size)], before })
  }

  for index, found in outlook.follow(plan).assessments {
    for at, seat in park.blocks[index].seats {
      able = park.company.roles[seat.role].parts.filter(part => {
        park.clearances[part].is_cleared(seat.day)
          or plan.rehearsals.any(
            it => it.part == part and outlook.deadline(it).start <= seat.span.start
          )
      })

      expect found.choices[at] == able.map(part => park.company.parts[part].performer)
    }
  }
}

test "a day that's like an earlier one, or nearly, is judged as it would be afresh" (seed: Int) {
  var rng = random.new(seed), rows = List<Text>(), plan = Plan {}
  parts = List.filled_by(6, part => "P{part % 2},S{part / 2},Lead,{rng.between(3, 9)}")
  for day in 0..8 {
    for show in 0..3 {
      start = if rng.chance(0.1) { 1 } else { show + 1 }
      end = if rng.chance(0.1) { 5 } else { show + 3 }
      planned = if rng.chance(0.1) { 1 } else { 0 }
      rows.push("{day},{start}:00,{end}:00,S{show},Lead,P{planned}")
    }

    if rng.chance(0.2) {
      plan.swaps.push(Swap { performer: 1, place: Place { block: day, seat: 0 } })
    }
  }

  park = world(parts, rows)
  for day, found in park.outlook().follow(plan).assessments {
    block = park.blocks[day]
    expect found
      == coverage.explain(block, coverage.judge(block, found.choices, plan.swaps_in(day)))
  }
}
