// Finds the casts that moving one person at a time can miss, where showings overlap in a chain.
//
// Seats that are all in use at one moment are easy to cast. So the search ties each person's seats
// to a few moments, and only keeps them from having two at the same one. If even that fails,
// there's no cast. If it puts someone in two showings at once, it bars them from one and then the
// other.
import ./casting { Cast, Seats, Span }

// The limits within which the stage manager is promised that no cast is missed.
pub const most_showings = 6
const most_seats = 24

// How many seats may be cast in all for a chain that has more, before the search gives up.
const effort = 50_000

// A seat and the wanted ones that it's linked to, by overlapping and having a choice in common.
// It's none if they're at more than `most_times` different times.
pub fn linked(
  seats: Seats,
  choices: [List<Size>],
  seat: Size,
  most_times: Size,
  is_wanted: fn(Size) -> Bool,
) -> List<Size>? {
  var chain: List<Size> = [seat], times: List<Span> = [seats.spans[seat]], done = 0
  while done < chain.size {
    own = chain[done]
    for rival in seats.rivals[own] {
      if is_wanted(rival) and choices[rival].any(it => choices[own].has(it)) {
        chain.push_unique(rival)
        times.push_unique(seats.spans[rival])
      }
    }

    if times.size > most_times { return none }
    done += 1
  }

  chain.sorted()
}

// A seat, the seats of those who could take it, and so on. It's none if that leads to someone who
// is free.
pub fn bottleneck(choices: [List<Size>], seat: Size, seat_of: fn(Size) -> Size?) -> List<Size>? {
  var seats: List<Size> = [seat], done = 0
  while done < seats.size {
    for performer in choices[seats[done]] { seats.push_unique(try seat_of(performer)) }
    done += 1
  }

  seats
}

// Whether there's a moment with too few people for an open seat as well as the filled ones. That's
// why most seats stay open, and it's much quicker to find out than by a search.
pub fn is_short_handed(
  seats: Seats,
  choices: [List<Size>],
  cast: [Size?],
  seat: Size,
  absent: Size? = none,
) -> Bool {
  rivals = seats.rivals[seat]
  var tried: Int? = none
  for rival in rivals {
    moment = max(seats.spans[rival].start, seats.spans[seat].start)
    if tried == moment { continue }
    tried = moment
    stuck = bottleneck(choices, seat, performer => {
      if absent == performer { return some(seat) }
      rivals.first_where(it => cast[it] == performer and seats.spans[it].has(moment))
    })

    if stuck is not none { return true }
  }

  false
}

// Fills all of a chain's seats, as (seat, performer). Each wish is granted unless it can't be along
// with the earlier ones.
pub fn recast(
  seats: Seats,
  choices: [List<Size>],
  chain: [Size],
  wishes: [(Size, Size)],
  absent: Size? = none,
) -> List<(Size, Size)>? {
  spans = chain.map(seat => seats.spans[seat])
  if Set.of(spans).size > most_showings { return none }

  var allowed = chain.map(seat => choices[seat].filter(it => absent != it))
  var holders = try find(spans, allowed)
  for (seat, performer) in wishes {
    at = chain.find(seat) else continue
    if not allowed[at].has(performer) { continue }
    others = replace(edit allowed[at], [performer])
    if holders[at] == performer { continue }
    if find(spans, allowed) is some(granted) { holders = granted } else { allowed[at] = others }
  }

  List.filled_by(chain.size, at => (chain[at], holders[at]))
}

// Who has each seat, or else some seats that can't all be filled, whatever is done with the rest.
type Outcome = found(holders: List<Size>) | stuck(seats: List<Size>) | gave_up

data Search {
  spans: [Span],
  moments: List<Int>,  // the times at which the seats start, in order
  at_once: Seats,
  times_stuck: List<Int>,  // by seat, so that the hardest can be settled first
  seats_cast: Int = 0,
}

fn find(spans: [Span], choices: [List<Size>]) -> List<Size>? {
  var search = Search {
    spans,
    moments: Set.of(spans.map(span => span.start)).keys().sorted(),
    at_once: Seats.at_once(spans.size),
    times_stuck: List.filled(spans.size, 0),
  }

  if search.run(choices) is :found(holders) { holders } else { none }
}

fn Search.run(edit self, choices: [List<Size>]) -> Outcome {
  if @spans.size > most_seats and @seats_cast > effort { return :gave_up }
  @seats_cast += @spans.size * @moments.size

  var clashes = List<(Size, Size)>()
  for focus in 0..@moments.size {
    outcome = @cast_loosely(choices, focus)
    :found(holders) = outcome else return outcome
    found = @double_bookings(holders)
    if found.is_empty() { return outcome }
    clashes.extend(found)
  }

  // Either they're on at no other time that overlaps this one, or they aren't on at this one.
  (hardest, performer) =
    clashes.max_by(((seat, _)) => @times_stuck[seat]) else panic("there's a clash")
  span = @spans[hardest]
  var stuck = List<Size>()
  for bars_this_time in [false, true] {
    fewer = List.filled_by(choices.size, seat => {
      is_barred = @spans[seat].overlaps(span) and (@spans[seat] == span) == bars_this_time
      choices[seat].filter(it => not (is_barred and it == performer))
    })

    outcome = @run(fewer)
    :stuck(seats) = outcome else return outcome

    // If the bar wasn't to blame, the other way would get stuck on the same seats.
    if seats.all(seat => fewer[seat] == choices[seat]) { return outcome }
    for seat in seats { stuck.push_unique(seat) }
  }

  :stuck(stuck)
}

// Casts the seats as if each person were a different one at each moment. Nobody is in two places at
// the `focus` moment, but they may be at another.
fn Search.cast_loosely(edit self, choices: [List<Size>], focus: Size) -> Outcome {
  // Going from the last start to the first ties a person's seats to the fewest moments.
  var copies = List<(Size, Size)>()  // as (performer, moment)
  var loose: List<List<Size>> = List.filled(choices.size, [])
  for seat, span in reverse @spans {
    own = if span.has(@moments[focus]) {
      focus
    } else {
      @moments.find(span.start) else panic("each start is a moment")
    }

    for performer in choices[seat] {
      known = copies.find_where(((person, moment)) => {
        person == performer
          and if own == focus { moment == focus } else { span.has(@moments[moment]) }
      })

      loose[seat].push(known else copies.size)
      if known is none { copies.push((performer, own)) }
    }
  }

  cast = casting.cast_seats(@at_once, loose, [])
  if cast.find(none) is some(open) {
    seats = bottleneck(loose, open, it => cast.find(some(it)))
      else panic("a seat stays open only if nobody can be freed for it")
    for seat in seats { @times_stuck[seat] += 1 }
    return :stuck(seats)
  }

  :found(cast.map(holder => copies[holder else panic("no seat is open")].0))
}

// The seats whose holders have another at the same time, as (seat, performer).
fn Search.double_bookings(self, holders: [Size]) -> List<(Size, Size)> {
  var found = List<(Size, Size)>()
  for seat, holder in holders {
    for other, span in @spans {
      if other != seat and holders[other] == holder and span.overlaps(@spans[seat]) {
        found.push((seat, holder))
      }
    }
  }

  found
}
