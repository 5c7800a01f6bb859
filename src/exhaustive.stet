// Tries every choice of up to three rehearsals, where that's quick enough.
import parallel
import ./forecast { Forecast, Outlook, Place, Plan, Rehearsal, Swap }
import ./ranking { is_preferred }

const most_rehearsals = 3

// How many seats may be cast in all, over every choice. It takes a few tenths of a second.
const effort = 400_000

// Returns `known` unless some choice of rehearsals protects more, along with `swaps`.
pub fn improve(outlook: Outlook, take known: Forecast, swaps: [Swap], limit: Size) -> Forecast {
  room = min(limit, most_rehearsals)
  candidates = possible_rehearsals(outlook)
  if not is_affordable(outlook, candidates.size, room) { return known }

  var best = copy known
  extend(outlook, outlook.follow(Plan { swaps }), candidates, room, edit best)
  if outlook.protects_more(best, known) { best } else { known }
}

// A rehearsal of each part before each block that it might not be cleared for.
fn possible_rehearsals(outlook: Outlook) -> List<Rehearsal> {
  company = outlook.company
  var first_seats = Map<(Size, Size), Rehearsal>()
  for index, block in outlook.blocks {
    for at, seat in block.seats {
      for part in company.roles[seat.role].parts {
        if not outlook.clearances[part].is_cleared(seat.day)
            and not company.performers[company.parts[part].performer].is_away(seat.day) {
          rehearsal = Rehearsal { part, before: Place { block: index, seat: at } }
          _ = first_seats.get_or_insert((index, part), rehearsal)
        }
      }
    }
  }

  first_seats.values()
}

fn is_affordable(outlook: Outlook, candidates: Size, room: Size) -> Bool {
  var cost = outlook.seat_count()
  for taken in 0..room {
    cost = cost * (candidates - taken) / (taken + 1)
    if cost > effort { return false }
  }

  true
}

// Tries `current`, and then adds each choice of up to `room` of the candidates to it.
fn extend(
  outlook: Outlook,
  current: Forecast,
  candidates: [Rehearsal],
  room: Size,
  edit best: Forecast,
) {
  if is_preferred(outlook, current, best) { best = current }
  if room == 0 { return }

  for at, found in parallel.map(candidates, it => outlook.follow(current.plan.plus([it]))) {
    extend(outlook, found, candidates[at + 1..], room - 1, edit best)
  }
}
