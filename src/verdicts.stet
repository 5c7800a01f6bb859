// Judges a forecast's blocks, without casting one again if an earlier verdict will do.
//
// There are two places to look, and each has what the other lacks:
// - The same block under an earlier plan, which a casebook keeps. Most of a search's plans leave
//   most blocks with the same people.
// - An earlier block of this forecast that's just like it. A chain can be slow to cast, and most
//   come round every day. A casebook has none of those days for its first plan, or for one whose
//   new rehearsal gives them all new people.
import ./casting
import ./coverage { Assessment }
import ./plans { Plan }
import ./schedule { Block }

// What a block's verdict depends on. `people` is only a hash of its choices, so a verdict that's
// found by it has to be checked against them.
pub data Case { block: Size, swaps: List<(Size, Size)>, people: u64 }

// Both of the hash's multipliers are odd, so that no bits are lost as it wraps. Others would give
// the same verdicts, since a collision only means that a block is judged again.
const performer_multiplier: u64 = 1_000_003         // a prime, far above any performer's number
const seat_multiplier: u64 = 0x9e37_79b9_7f4a_7c15  // 2^64 over the golden ratio, which mixes well

pub fn Case.new(plan: Plan, block: Size, choices: [List<Size>]) -> Case {
  var people: u64 = 0
  for able in choices {
    var seat: u64 = 1
    for performer in able { seat = seat *% performer_multiplier +% u64(performer) }
    people = (people +% seat) *% seat_multiplier
  }

  Case { block, swaps: plan.swaps_in(block), people }
}

pub type Verdicts = Map<Case, Assessment>

// The cast is sound, and fills each covered showing.
pub spec fn is_playable(block: Block, found: Assessment) -> Bool {
  casting.is_sound(block.layout, found.choices, found.cast)
    and found.covers.size == block.showings.size
    and every number, showing in block.showings {
      found.covers[number] == :uncovered
        or every at in showing.first_seat..showing.end_seat { found.cast[at] is not none }
    }
}

pub spec fn are_playable(blocks: [Block], kept: Verdicts) -> Bool {
  every case, found in kept {
    case.block < blocks.size and is_playable(blocks[case.block], found)
  }
}

// Judges the block that comes after those `played`. `kept` has the verdicts under earlier plans.
pub fn judge_next(
  blocks: [Block],
  plan: Plan,
  played: [Assessment],
  kept: Verdicts,
  take choices: List<List<Size>>,
) -> Assessment {
  proved require played.size < blocks.size and are_playable(blocks, kept)
  proved require every index, found in played { is_playable(blocks[index], found) }
  claim result.choices == choices and is_playable(blocks[played.size], result)

  block = blocks[played.size]
  case = Case(plan, played.size, choices)
  if kept.get(case) is some(found) and found.choices == choices { return found }

  if block.showings.size > 1 {
    for index, found in reverse played {
      if found.choices == choices
          and block.repeats(blocks[index])
          and plan.swaps_in(index) == case.swaps {
        return found
      }
    }
  }

  coverage.explain(block, coverage.judge(block, choices, case.swaps))
}
