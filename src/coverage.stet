// Whether each showing can be cast, and whether it still could be with any one person absent.
import ./casting { Cast, Span }
import ./clearance { Clearance }
import ./company { Company }
import ./lineup
import ./schedule { Block, Seat, Showing }

// `fragile` can be cast, but not if one particular person is absent. `safe` can be in any case.
pub type Cover = uncovered | fragile | safe

// What was found for one block. `covers` goes by showing, and the other lists by seat.
pub data Assessment {
  choices: List<List<Size>>,
  cast: Cast,
  is_fragile: List<Bool>,
  covers: List<Cover>,
  shortfall: Int,  // how many seats stay open when all the showings are cast together
}

spec fn may_take(company: Company, clearances: [Clearance], seat: Seat, performer: Size) -> Bool {
  seat.role < company.roles.size
    and performer < company.performers.size
    and not seat.barred.has(performer)
    and (every absence in company.performers[performer].away {
      seat.day < absence.first or absence.last < seat.day
    })
    and any part in company.roles[seat.role].parts {
      part < company.parts.size
        and part < clearances.size
        and company.parts[part].performer == performer
        and clearances[part].is_cleared(seat.day)
    }
}

pub fn choices_for(company: Company, clearances: [Clearance], seat: Seat) -> List<Size> {
  claim every performer in result { may_take(company, clearances, seat, performer) }

  var choices = List<Size>()
  for part in company.roles[seat.role].parts {
    performer = company.parts[part].performer
    if clearances[part].is_cleared(seat.day)
        and not seat.barred.has(performer)
        and not company.performers[performer].is_away(seat.day) {
      choices.push(performer)
    }
  }

  choices
}

// Judges a block by one set of clearances.
fn assess(company: Company, clearances: [Clearance], block: Block) -> Assessment {
  claim result.covers.size == block.showings.size
  claim result.choices.size == block.seats.size and every at, seat in block.seats {
    every performer in result.choices[at] { may_take(company, clearances, seat, performer) }
  }

  claim casting.is_sound(block.layout, result.choices, result.cast)
  claim every at, showing in block.showings {
    if result.covers[at] != :uncovered { goes_on(company, clearances, block, showing, result.cast) }
  }

  claim every at, showing in block.showings {
    every absent: Size {
      if casting.without(block.layout, result.choices, result.cast, absent) returns recast {
        not recast.has(some(absent))
          and if result.covers[at] == :safe { goes_on(company, clearances, block, showing, recast) }
      }
    }
  }

  judge(block, block.seats.map(seat => choices_for(company, clearances, seat)), [])
}

// Casts the showings that can go on, keeping to `swaps` and then to the planned cast where it can,
// and tries them with each person absent. `choices` lists who may take each seat.
pub fn judge(block: Block, take choices: List<List<Size>>, swaps: [(Size, Size)]) -> Assessment {
  claim result.covers.size == block.showings.size and result.choices == choices
  claim casting.is_sound(block.layout, result.choices, result.cast)

  // A lost showing keeps nobody from another, whether as its cast or as its spare.
  claim every at, showing in block.showings {
    every seat in showing.first_seat..showing.end_seat {
      (result.cast[seat] is none) == (result.covers[at] == :uncovered)
    }
  }

  claim every at, showing in block.showings {
    every absent: Size {
      if casting.without(block.layout, result.choices, result.cast, absent) returns recast {
        if result.covers[at] == :safe {
          every seat in showing.first_seat..showing.end_seat { recast[seat] is not none }
        }
      }
    }
  }

  claim every at, seat in block.seats { not seat.is_on_stage or result.cast[at] == seat.planned }

  claim if casting.cast_seats(block.layout, result.choices, block.wishes()) returns all {
    if lineup.first_cast(block, result.choices, all) returns first {
      lineup.loses_none(block, first, result.cast)
    }
  }

  together = casting.cast_seats(block.layout, choices, block.wishes())
  cast = lineup.choose(block, choices, lineup.first_cast(block, choices, together), swaps)

  // Those who are on stage are seated first, and no other showing can use them, so nothing moves
  // them.
  for at, seat in block.seats {
    if seat.is_on_stage and cast[at] != seat.planned {
      panic("a showing that's on stage keeps its cast")
    }
  }

  is_fragile = casting.fragile_seats(block.layout, choices, cast)
  covers = block.showings.map(showing => cover_of(showing, cast, is_fragile))
  Assessment {
    choices,
    cast,
    is_fragile,
    covers,
    shortfall: together.count(holder => holder is none),
  }
}

fn cover_of(showing: Showing, cast: [Size?], is_fragile: [Bool]) -> Cover {
  claim showing.end_seat <= cast.size
  claim (result != :uncovered)
    == every at in showing.first_seat..showing.end_seat { cast[at] is not none }
  claim if result == :safe {
    every at in showing.first_seat..showing.end_seat { not is_fragile[at] }
  }

  if cast[showing.first_seat..showing.end_seat].has(none) { return :uncovered }
  if is_fragile[showing.first_seat..showing.end_seat].has(true) { :fragile } else { :safe }
}

// Gives the lost showings whoever is left free, to tell which of their roles are open or fragile.
pub fn explain(block: Block, take found: Assessment) -> Assessment {
  claim result.covers == found.covers and result.cast.size == found.cast.size
  claim result.choices == found.choices
  claim every at, holder in found.cast {
    if holder is not none { result.cast[at] == holder }
  }

  claim if casting.is_sound(block.layout, found.choices, found.cast) {
    casting.is_sound(block.layout, result.choices, result.cast)
  }

  if not found.cast.has(none) { return found }
  free = casting.left_free(block.layout, found.choices, found.cast)
  cast = casting.cast_seats(block.layout, free, block.wishes())
  is_fragile = casting.fragile_seats(block.layout, free, cast)
  Assessment {
    ..found,
    cast: List.filled_by(found.cast.size, at => found.cast[at] else cast[at]),
    is_fragile: List.filled_by(found.cast.size, at => found.is_fragile[at] or is_fragile[at]),
  }
}

// Assesses each block on the clearances that people have now. Planned shows renew nothing.
pub fn review(company: Company, clearances: [Clearance], blocks: [Block]) -> List<Assessment> {
  // With these, what's claimed of one block's seats holds of every role, across the whole schedule.
  proved require schedule.are_fully_seated(company, blocks) and schedule.are_apart(blocks)
  claim result.size == blocks.size
  claim every index, block in blocks {
    result[index].covers == assess(company, clearances, block).covers
  }

  claim every index, block in blocks {
    result[index].covers.size == block.showings.size and every at, showing in block.showings {
      if result[index].covers[at] != :uncovered {
        goes_on(company, clearances, block, showing, result[index].cast)
      }
    }
  }

  blocks.map(block => explain(block, assess(company, clearances, block)))
}

// Whether a performer is in a covered showing at some time in `span`.
pub fn Assessment.is_cast_during(self, block: Block, span: Span, performer: Size) -> Bool {
  for number, showing in block.showings {
    if @covers[number] != :uncovered
        and showing.span.overlaps(span)
        and @cast[showing.first_seat..showing.end_seat].has(some(performer)) {
      return true
    }
  }

  false
}

// Finds a seat that a performer has at some time in `span`, in a covered showing if there is one.
pub fn Assessment.seat_during(self, block: Block, span: Span, performer: Size) -> Size? {
  var held = List<Size>()
  for at, seat in block.seats {
    if @cast[at] == performer and seat.span.overlaps(span) { held.push(at) }
  }

  held.first_where(at => @covers[block.showing_of(at)] != :uncovered) else held.first()
}

pub fn count(assessments: [Assessment], cover: Cover) -> Int {
  assessments.sum(found => found.covers.count(it => it == cover))
}

// Every seat of the showing has someone who is cleared, not away and not barred, and who has no
// other seat at that time, whether in this showing or another.
spec fn goes_on(
  company: Company,
  clearances: [Clearance],
  block: Block,
  showing: Showing,
  cast: [Size?],
) -> Bool {
  cast.size == block.seats.size
    and showing.end_seat <= cast.size
    and every at in showing.first_seat..showing.end_seat {
      cast[at] is some(performer)
        and may_take(company, clearances, block.seats[at], performer)
        and every other, seat in block.seats {
          if other != at and seat.span.overlaps(block.seats[at].span) { cast[other] != performer }
        }
    }
}
