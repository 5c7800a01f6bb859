// Tries every choice of up to three rehearsals, if there are few enough. For a few shows at one
// time on one day there may be any number, as it can pass over those that can't beat the best so
// far.
import parallel
import ./aims { Aim }
import ./forecast { Forecast, Outlook }
import ./plans { Place, Plan, Rehearsal, Swap }
import ./ranking { is_preferred, protects_more }

// The limits within which the stage manager is promised the best choice.
pub const most_rehearsals = 3
pub const most_showings = 3
const most_roles = 12

// How many seats may be cast in all, over every choice. It takes a few tenths of a second.
const effort = 400_000

// Returns `known` unless some choice of rehearsals protects more, along with `swaps`.
pub fn improve(outlook: Outlook, take known: Forecast, swaps: [Swap], limit: Size) -> Forecast {
  claim result.plan.rehearsals.size <= max(known.plan.rehearsals.size, limit)

  room = min(limit, most_rehearsals)
  candidates = possible_rehearsals(outlook)
  prunes = not is_affordable(outlook, candidates.size, room)
  if prunes and not is_one_small_block(outlook) { return known }

  var best = copy known
  extend(outlook, outlook.follow(Plan { swaps }), candidates, room, prunes, edit best)
  if protects_more(outlook, best, known) { best } else { known }
}

// A rehearsal of each part before each block that it might not be cleared for.
fn possible_rehearsals(outlook: Outlook) -> List<Rehearsal> {
  company = outlook.company
  var first_seats = Map<(Size, Size), Rehearsal>()
  for index, block in outlook.blocks {
    for at, seat in block.seats {
      for part in company.roles[seat.role].parts {
        if not outlook.clearances[part].is_cleared(seat.day)
            and seat.allows_rehearsal(company, company.parts[part].performer) {
          rehearsal = Rehearsal { part, before: Place { block: index, seat: at } }
          _ = first_seats.get_or_insert((index, part), rehearsal)
        }
      }
    }
  }

  first_seats.values()
}

fn is_affordable(outlook: Outlook, candidates: Size, room: Size) -> Bool {
  var cost = outlook.cost()
  for taken in 0..room {
    cost = cost * (candidates - taken) / (taken + 1)
    if cost > effort { return false }
  }

  true
}

fn is_one_small_block(outlook: Outlook) -> Bool {
  [block] = outlook.blocks else return false
  block.showings.size <= most_showings and Set.of(block.seats.map(it => it.role)).size <= most_roles
}

// Tries `current`, and then adds each choice of up to `room` of the candidates to it.
fn extend(
  outlook: Outlook,
  current: Forecast,
  candidates: [Rehearsal],
  room: Size,
  prunes: Bool,
  edit best: Forecast,
) {
  claim best.plan.rehearsals.size
    <= max(old best.plan.rehearsals.size, current.plan.rehearsals.size + room)

  if is_preferred(outlook, current, best) { best = current }
  if room == 0 { return }

  var next = copy candidates, others = List<Rehearsal>()
  if prunes and needed_to_beat(outlook, current, best, room) is some(parts) {
    next = candidates.filter(it => parts.has(it.part))
    others = candidates.filter(it => not parts.has(it.part))
  }

  tried = parallel.map(next, it => outlook.follow(current.plan.plus([it])))
  in_order = next + others
  for at, found in tried {
    extend(outlook, found, in_order[at + 1..], room - 1, prunes, edit best)
  }
}

// For a schedule of one block: no rehearsals can give `current` less exposure than `best` has,
// unless one is of these parts. It's none if any part might.
fn needed_to_beat(outlook: Outlook, current: Forecast, best: Forecast, room: Size) -> Set<Size>? {
  block = outlook.blocks[0]
  var needed = Set<Size>()
  for covers in aims.outcomes(block.showings.size) {
    if aims.exposure(covers) >= aims.exposure(best.assessments[0].covers) { continue }
    match Aim(outlook.company, block, current.assessments[0].choices, covers).prospect(room) {
      :no_bottleneck => return none
      :needs_one_of(parts) => needed.extend(parts)
      :out_of_reach => {}
    }
  }

  needed
}
