// Decides which of a block's showings go on, and casts them. The others are lost, and hold nobody.
import ./casting { Cast, Seats, is_sound }
import ./chains
import ./schedule { Block, Showing }

spec fn is_filled(showing: Showing, cast: [Size?]) -> Bool {
  showing.end_seat <= cast.size
    and every at in showing.first_seat..showing.end_seat { cast[at] is not none }
}

// Each showing that had its whole cast still has one.
pub spec fn loses_none(block: Block, before: [Size?], after: [Size?]) -> Bool {
  every showing in block.showings {
    if is_filled(showing, before) { is_filled(showing, after) }
  }
}

// Each showing has either its whole cast or nobody.
pub spec fn is_all_or_nothing(block: Block, cast: [Size?]) -> Bool {
  every showing in block.showings {
    showing.end_seat <= cast.size and every a in showing.first_seat..showing.end_seat {
      every b in showing.first_seat..showing.end_seat { (cast[a] is none) == (cast[b] is none) }
    }
  }
}

// The cast that's found with the showings competing for people, leaving out those that can't be
// cast even alone. `together` is the one that's found with them all.
pub fn first_cast(block: Block, choices: [List<Size>], together: [Size?]) -> Cast {
  proved require is_sound(block.layout, choices, together)
  claim is_sound(block.layout, choices, result)

  hopeless = block.showings.filter(it => {
    has_open_seat(it, together) and not can_cast_alone(block.layout, choices, it)
  })

  if hopeless.is_empty() { return copy together }
  competes = List.filled_by(choices.size, at => not hopeless.any(it => it.has_seat(at)))
  casting.cast_seats(block.layout, only(choices, competes), block.wishes())
}

fn can_cast_alone(seats: Seats, choices: [List<Size>], showing: Showing) -> Bool {
  (first, end) = (showing.first_seat, showing.end_seat)
  if choices[first..end].any(it => it.is_empty()) { return false }
  not casting.cast_seats(Seats.new(seats.spans[first..end]), choices[first..end], []).has(none)
}

// The showings that are whole in the `first` cast go on, and others join them if they can. `swaps`
// are wishes that come before the planned cast. They have no say in which of two showings goes on,
// so they're only applied once that's decided.
pub fn choose(block: Block, choices: [List<Size>], first: [Size?], swaps: [(Size, Size)]) -> Cast {
  proved require is_sound(block.layout, choices, first)
  claim is_sound(block.layout, choices, result) and is_all_or_nothing(block, result)
  claim loses_none(block, first, result)

  planned = block.wishes()
  var cast = copy first
  if cast.has(none) {
    cast = without_lost(block, cast)
    if block.showings.size == 1 { return cast }
    if block.showings.any(
      it => has_open_seat(it, cast) and can_cast_alone(block.layout, choices, it)
    ) {
      cast = settle(block, choices, cast, planned)
    }
  }

  if not swaps.is_empty() { cast = settle(block, choices, cast, copy swaps + planned) }
  cast
}

fn has_open_seat(showing: Showing, cast: [Size?]) -> Bool {
  claim result == not is_filled(showing, cast)

  cast[showing.first_seat..showing.end_seat].has(none)
}

// Frees the people of each showing that has an open seat.
fn without_lost(block: Block, cast: [Size?]) -> Cast {
  claim result.size == cast.size and is_all_or_nothing(block, result)
  claim every at, holder in result { holder is none or holder == cast[at] }
  claim loses_none(block, cast, result)

  lost = block.showings.filter(showing => has_open_seat(showing, cast))
  List.filled_by(cast.size, at => if lost.any(it => it.has_seat(at)) { none } else { cast[at] })
}

// Casts the showings that go on afresh, and then adds each lost one that can join them. A block's
// showings are in order of their starts, and then of roles.csv, so that's who gets first pick.
fn settle(block: Block, choices: [List<Size>], start: [Size?], wishes: [(Size, Size)]) -> Cast {
  proved require is_sound(block.layout, choices, start) and is_all_or_nothing(block, start)
  claim is_sound(block.layout, choices, result) and is_all_or_nothing(block, result)
  claim loses_none(block, start, result)

  so_far = casting.grant_wishes(block.layout, choices, start, wishes)
  var cast = cast_only(
    block.layout,
    choices,
    start.map(holder => holder is not none),
    wishes,
    so_far,
  ) else panic("the showings that go on already have a cast")

  var has_grown = true
  while has_grown {
    has_grown = false
    for showing in block.showings {
      if has_open_seat(showing, cast)
          and with_showing(block.layout, choices, cast, showing, wishes) is some(larger) {
        cast = larger
        has_grown = true
      }
    }
  }

  cast
}

// Looks for a cast that has a lost showing as well as the seats that are already filled.
fn with_showing(
  seats: Seats,
  choices: [List<Size>],
  cast: [Size?],
  showing: Showing,
  wishes: [(Size, Size)],
) -> Cast? {
  claim if result is some(larger) {
    is_sound(seats, choices, larger) and larger.size == cast.size and every at, holder in cast {
      (larger[at] is not none) == (holder is not none or showing.has_seat(at))
    }
  }

  // Most lost showings can't be cast even alone, which is much quicker to find out.
  if not can_cast_alone(seats, choices, showing) { return none }

  is_wanted = List.filled_by(cast.size, at => cast[at] is not none or showing.has_seat(at))
  cast_only(seats, choices, is_wanted, wishes, cast)
}

// Fills all of the wanted seats, as if there were no others. Where that's missed in a chain that's
// too long to search, it builds on the cast `so_far`. Each chain is mended by itself, or a lost
// showing could make one matter to another just by overlapping both.
fn cast_only(
  seats: Seats,
  choices: [List<Size>],
  is_wanted: [Bool],
  wishes: [(Size, Size)],
  so_far: [Size?],
) -> Cast? {
  claim if result is some(cast) {
    is_sound(seats, choices, cast)
      and cast.size == is_wanted.size
      and every at, holder in cast { (holder is not none) == is_wanted[at] }
  }

  wanted = only(choices, is_wanted)
  var cast = casting.cast_seats(seats, wanted, wishes), missed = List<Size>()
  for seat, holder in cast {
    if holder is not none or not is_wanted[seat] { continue }
    if chains.is_short_handed(seats, wanted, cast, seat) { return none }
    missed.push(seat)
  }

  var proposed = List<(Size, Size)>()
  while missed.pop() is some(seat) {
    chain = chains.linked(seats, wanted, seat, wanted.size, it => is_wanted[it])
      else panic("there are no more times than seats")
    var is_linked = List.filled(cast.size, false)
    for at in chain { is_linked[at] = true }
    proposed.extend(
      chains.recast(seats, wanted, cast, chain, wishes)
        else head_start(seats, wanted, so_far, wishes).filter(((at, _)) => is_linked[at])
    )
    missed.retain(it => not is_linked[it])
  }

  if not proposed.is_empty() { cast = casting.cast_seats(seats, wanted, proposed + wishes) }
  if cast.map(holder => holder is not none) == is_wanted { cast } else { none }
}

// Wishes for a cast, and for those whom it leaves free to take its open seats.
fn head_start(
  seats: Seats,
  choices: [List<Size>],
  cast: [Size?],
  wishes: [(Size, Size)],
) -> List<(Size, Size)> {
  free = casting.left_free(seats, choices, cast)
  as_wishes(cast) + as_wishes(casting.cast_seats(seats, free, wishes))
}

fn only(choices: [List<Size>], is_wanted: [Bool]) -> List<List<Size>> {
  List.filled_by(choices.size, at => if is_wanted[at] { choices[at] } else { [] })
}

fn as_wishes(cast: [Size?]) -> List<(Size, Size)> {
  var wishes = List<(Size, Size)>()
  for at, holder in cast {
    if holder is some(performer) { wishes.push((at, performer)) }
  }

  wishes
}
