// Gives each seat a performer, where a seat is one role in one showing. Seats and performers are
// numbers, and `choices` lists who may take each seat.
import ./chains

// When a seat is taken up, in minutes. One may start at the minute that another ends.
pub data Span { start: Int, end: Int } where start < end

pub fn Span.overlaps(self, other: Span) -> Bool {
  // They overlap if there's a minute that belongs to both.
  claim result == (max(@start, other.start) < min(@end, other.end))

  @start < other.end and other.start < @end
}

pub fn Span.has(self, minute: Int) -> Bool { @start <= minute < @end }

// A seat's rivals are the seats that its holder can't have as well.
pub type Seats { pub readonly spans: List<Span>, pub readonly rivals: List<List<Size>> }
  claim @rivals.size == @spans.size
  claim every seat, others in @rivals {
    every other: Size {
      others.has(other) == (other < @spans.size and @spans[seat].overlaps(@spans[other]))
    }
  }

pub fn Seats.new(spans: [Span]) -> Seats {
  claim result.spans == spans

  Seats { spans: copy spans, rivals: spans.map(span => overlapping(spans, span)) }
}

pub fn Seats.at_once(count: Size) -> Seats {
  all: List<Size> = List.filled_by(count, seat => seat)
  Seats { spans: List.filled(count, Span { start: 0, end: 1 }), rivals: List.filled(count, all) }
}

fn overlapping(spans: [Span], span: Span) -> List<Size> {
  claim every seat: Size {
    result.has(seat) == (seat < spans.size and span.overlaps(spans[seat]))
  }

  var found = List<Size>()
  for seat, other in spans {
    if span.overlaps(other) { found.push(seat) }
  }

  found
}

// Who has each seat, or none for one that's open.
pub type Cast = List<Size?>

// Everyone is allowed in their seat, and nobody is in two places at once.
pub spec fn is_sound(seats: Seats, choices: [List<Size>], cast: [Size?]) -> Bool {
  cast.size == seats.spans.size
    and choices.size == seats.spans.size
    and (every seat, holder in cast {
      if holder is some(it) { choices[seat].has(it) }
    })
    and every a in 0..cast.size {
      every b in 0..cast.size {
        if a != b and cast[a] is not none and cast[a] == cast[b] {
          seats.spans[a].end <= seats.spans[b].start or seats.spans[b].end <= seats.spans[a].start
        }
      }
    }
}

fn is_free(seats: Seats, cast: [Size?], seat: Size, performer: Size) -> Bool {
  seats.rivals[seat].all(rival => cast[rival] != performer)
}

// Seats a performer, and returns the seats that they had to leave for it.
fn move_to(seats: Seats, edit cast: Cast, seat: Size, performer: Size) -> List<Size> {
  proved require seat < cast.size and cast.size == seats.spans.size
  claim cast.size == old cast.size and cast[seat] == performer
  claim every at in result { at < cast.size }
  claim every at, holder in old cast {
    if at != seat {
      if holder == performer and seats.spans[seat].overlaps(seats.spans[at]) {
        cast[at] is none and result.has(at)
      } else {
        cast[at] == holder
      }
    }
  }

  vacated = seats.rivals[seat].filter(rival => cast[rival] == performer)
  for done, other in vacated {
    invariant every at, holder in old cast {
      cast[at] == if vacated[..done].has(at) { none } else { holder }
    }

    cast[other] = none
  }

  cast[seat] = performer
  vacated
}

// Tries to fill an open seat, and moves other people if it has to. Nobody is moved twice, so for
// showings that are all on at one moment this is the usual search for an augmenting path, which
// finds a way if there is one. For a longer chain of overlaps it can miss one.
fn fill(
  seats: Seats,
  choices: [List<Size>],
  edit cast: Cast,
  seat: Size,
  absent: Size?,
  edit moved: List<Size>,
) -> Bool {
  proved require is_sound(seats, choices, cast) and seat < cast.size
  claim is_sound(seats, choices, cast)
  claim if result { cast[seat] is not none }
  claim every at, holder in old cast {
    if holder is not none { cast[at] is not none }
  }

  claim if absent is not none and not (old cast).has(absent) { not cast.has(absent) }

  for performer in choices[seat] {
    if absent != performer and is_free(seats, cast, seat, performer) {
      cast[seat] = performer
      return true
    }
  }

  for performer in choices[seat] {
    if absent == performer or moved.has(performer) { continue }
    moved.push(performer)

    var trial = copy cast
    vacated = move_to(seats, edit trial, seat, performer)
    if fill_all(seats, choices, edit trial, vacated, absent, edit moved) {
      cast = trial
      return true
    }
  }

  false
}

fn fill_all(
  seats: Seats,
  choices: [List<Size>],
  edit cast: Cast,
  open: [Size],
  absent: Size?,
  edit moved: List<Size>,
) -> Bool {
  proved require is_sound(seats, choices, cast) and every seat in open { seat < cast.size }
  claim is_sound(seats, choices, cast)
  claim if result {
    every seat in open { cast[seat] is not none }
  }

  claim every at, holder in old cast {
    if holder is not none { cast[at] is not none }
  }

  claim if absent is not none and not (old cast).has(absent) { not cast.has(absent) }

  for seat in open {
    if not fill(seats, choices, edit cast, seat, absent, edit moved) { return false }
  }

  true
}

// Seats each wish, as (seat, performer), unless it's impossible or an earlier one rules it out.
// Then it fills all the other seats that it can.
pub fn cast_seats(seats: Seats, choices: [List<Size>], wishes: [(Size, Size)]) -> Cast {
  require choices.size == seats.spans.size
  claim is_sound(seats, choices, result)

  var cast: Cast = List.filled(choices.size, none)
  for (seat, performer) in wishes {
    if cast[seat] is none
        and choices[seat].has(performer)
        and is_free(seats, cast, seat, performer) {
      cast[seat] = performer
    }
  }

  // In a chain of overlaps, filling one seat can free someone for a seat that was already tried.
  var has_filled = true
  while has_filled {
    has_filled = false
    for seat in 0..choices.size {
      var moved = List<Size>()
      if cast[seat] is none and fill(seats, choices, edit cast, seat, none, edit moved) {
        has_filled = true
      }
    }
  }

  cast
}

// Hands a filled seat to whoever is wished for it and is free, unless it meets an earlier wish.
pub fn grant_wishes(
  seats: Seats,
  choices: [List<Size>],
  cast: [Size?],
  wishes: [(Size, Size)],
) -> Cast {
  proved require is_sound(seats, choices, cast)
  claim is_sound(seats, choices, result)
  claim every at, holder in cast { (result[at] is none) == (holder is none) }

  var recast = copy cast, has_moved = true
  while has_moved {
    has_moved = false
    for rank, (seat, performer) in wishes {
      if recast[seat] is some(holder)
          and choices[seat].has(performer)
          and is_free(seats, recast, seat, performer)
          and not wishes[..rank].has((seat, holder)) {
        recast[seat] = performer
        has_moved = true
      }
    }
  }

  recast
}

// Who could take each open seat without leaving another. A filled seat gets no choices.
pub fn left_free(seats: Seats, choices: [List<Size>], cast: [Size?]) -> List<List<Size>> {
  List.filled_by(choices.size, seat => {
    if cast[seat] is none { choices[seat].filter(it => is_free(seats, cast, seat, it)) } else { [] }
  })
}

// The cast if one performer is absent. Only their own seats can be left open.
pub fn without(seats: Seats, choices: [List<Size>], cast: [Size?], absent: Size) -> Cast {
  proved require is_sound(seats, choices, cast)
  claim is_sound(seats, choices, result) and not result.has(some(absent))
  claim every at, holder in cast {
    if holder is some(it) and it != absent { result[at] is not none }
  }

  var recast: Cast = cast.map(holder => if holder == absent { none } else { holder })
  var missed = List<Size>()
  for seat, holder in cast {
    if holder != absent { continue }
    var moved = List<Size>()
    if not fill(seats, choices, edit recast, seat, absent, edit moved) { missed.push(seat) }
  }

  for seat in missed { fill_by_search(seats, choices, edit recast, seat, absent) }
  recast
}

// Fills a seat that `fill` has missed, if it's in a short chain and there's any way to.
fn fill_by_search(seats: Seats, choices: [List<Size>], edit cast: Cast, seat: Size, absent: Size) {
  proved require is_sound(seats, choices, cast) and not cast.has(some(absent))
  claim is_sound(seats, choices, cast) and not cast.has(some(absent))
  claim every at, holder in old cast {
    if holder is not none { cast[at] is not none }
  }

  if chains.is_short_handed(seats, choices, cast, seat, absent) { return }
  chain = chains.linked(seats, choices, seat, chains.most_showings, it => cast[it] is not none)
    else return
  proposed = chains.recast(seats, choices, cast, chain, [], absent) else return

  for at in chain { cast[at] = none }

  for (at, performer) in proposed {
    invariant every other, holder in old cast {
      chain.has(other) or holder is none or cast[other] is not none
    }

    if performer != absent and choices[at].has(performer) and is_free(seats, cast, at, performer) {
      cast[at] = performer
    }
  }

  if chain.any(at => cast[at] is none) { panic("the search only proposes a whole, sound cast") }
}

// Says for each seat whether it would stay open if its holder were absent.
pub fn fragile_seats(seats: Seats, choices: [List<Size>], cast: [Size?]) -> List<Bool> {
  proved require is_sound(seats, choices, cast)
  claim result.size == cast.size
  claim every seat, holder in cast {
    result[seat] == (holder is some(it) and without(seats, choices, cast, it)[seat] is none)
  }

  // One person has many seats in a day, so their absence is only worked out once.
  var recasts = Map<Size, Cast>(), is_fragile = List<Bool>()
  for seat, holder in cast {
    invariant is_fragile.size == seat
    invariant every absent, recast in recasts { recast == without(seats, choices, cast, absent) }
    invariant every at in 0..seat {
      is_fragile[at] == (cast[at] is some(it) and without(seats, choices, cast, it)[at] is none)
    }

    is_fragile.push(
      holder is some(it)
        and recasts.get_or_insert_by(it, () => without(seats, choices, cast, it))[seat] is none
    )
  }

  is_fragile
}
