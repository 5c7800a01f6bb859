// Finds the showings that no plan could save, so that `planner` can keep them from deciding which
// of their neighbors go on. A showing is known here as (block, showing).
import ./aims { Aim }
import ./casting { Seats }
import ./coverage { Cover }
import ./forecast { Forecast, Outlook }
import ./plans { Place, Plan, Rehearsal, Swap }
import ./schedule { Block, Showing }

// How many sets of rehearsals of each size are looked at before a showing is given up.
const most_sets = 8

// The lost showings that overlap others, and that `limit` more rehearsals wouldn't cast even alone.
pub fn beyond_saving(outlook: Outlook, best: Forecast, limit: Size) -> Set<(Size, Size)> {
  var hopeless = Set<(Size, Size)>()
  for index, block in outlook.blocks {
    if block.showings.size == 1 { continue }
    found = best.assessments[index]
    for number, cover in found.covers {
      if cover != :uncovered { continue }
      is_hopeless = if outlook.keeps_to_slots {
        not could_call_a_cast(outlook, best, index, block.showings[number], limit)
      } else {
        var alone = List.filled(found.covers.size, Cover.uncovered)
        alone[number] = :fragile
        Aim(outlook.company, block, found.choices, alone).remedies(limit, most_sets).is_empty()
      }

      if is_hopeless { _ = hopeless.add((index, number)) }
    }
  }

  hopeless
}

// Whether a showing could be cast alone, with everyone who's in a call let go, and everyone cleared
// whom some slot could clear in time.
fn could_call_a_cast(
  outlook: Outlook,
  best: Forecast,
  block: Size,
  showing: Showing,
  limit: Size,
) -> Bool {
  company = outlook.company
  slots = outlook.slots.filter(it => {
    it.show == showing.show
      and it.span.end <= showing.span.start
      and (limit > 0 or not it.booked.is_empty())
  })

  choices = List.filled_by(showing.end_seat - showing.first_seat, at => {
    place = Place { block, seat: showing.first_seat + at }
    role = company.roles[outlook.seat(place).role]
    role.parts.map(part => company.parts[part].performer).filter(performer => {
      person = company.performers[performer]
      best.assessments[block].choices[place.seat].has(performer)
        or best.called_away.has((place, performer))
        or (not person.is_away(showing.day)
          and not outlook.seat(place).barred.has(performer)
          and slots.any(
            it => not it.has_begun
              and not person.is_away(it.day)
              and showing.day - it.day <= role.lapse_days
          ))
    })
  })

  not casting.cast_seats(Seats.at_once(choices.size), choices, []).has(none)
}

// Takes a plan for `blocks`, which is the schedule without some showings, and gives its rehearsals
// and swaps their places in the whole one.
pub fn in_whole_schedule(
  outlook: Outlook,
  dropped: Set<(Size, Size)>,
  blocks: [Block],
  plan: Plan,
) -> Plan {
  claim result.rehearsals.size == plan.rehearsals.size

  // The seats that are left are in the same order in both schedules.
  var kept = List<Place>()
  for index, block in outlook.blocks {
    for seat in 0..block.seats.size {
      if not dropped.has((index, block.showing_of(seat))) {
        kept.push(Place { block: index, seat })
      }
    }
  }

  Plan {
    ..plan,
    rehearsals: plan.rehearsals.map(it => Rehearsal {
      ..it,
      before: kept[seats_before(blocks, it.before)],
    }),
    swaps: plan.swaps.map(it => Swap { ..it, place: kept[seats_before(blocks, it.place)] }),
  }
}

fn seats_before(blocks: [Block], place: Place) -> Int {
  blocks[..place.block].sum(block => block.seats.size) + place.seat
}
