// Finds the casts that moving one person at a time can miss, where showings overlap in a chain.
//
// Seats that are all in use at one moment are easy to cast. So the search ties each person's seats
// to a few moments, and only keeps them from having two at the same one. If even that fails,
// there's no cast. If it puts someone in two showings at once, it keeps them out of one and then
// the other.
import ./casting { Seats, Span }

// The limits within which the stage manager is promised that no cast is missed.
pub const most_showings = 6
const most_seats = 24

// For a chain with more seats than that, the search gives up after this many steps.
const most_steps = 500

// A round of weighing the seats costs about as much as a step, so it's only tried after a dead end
// that took more steps than this.
const patience = 100
const most_rounds = 1000

// A seat and the wanted ones that it's linked to, by overlapping and having a choice in common.
// It's none if they're at more than `most_times` different times.
pub fn linked(
  seats: Seats,
  choices: [List<Size>],
  seat: Size,
  most_times: Size,
  is_wanted: fn(Size) -> Bool,
) -> List<Size>? {
  var chain: List<Size> = [seat], times: List<Span> = [seats.spans[seat]], done = 0
  var is_linked = List.filled(choices.size, false)
  is_linked[seat] = true
  while done < chain.size {
    own = chain[done]
    for rival in seats.rivals[own] {
      if is_linked[rival] or not is_wanted(rival) { continue }
      if choices[rival].any(it => choices[own].has(it)) {
        is_linked[rival] = true
        chain.push(rival)
        times.push_unique(seats.spans[rival])
      }
    }

    if times.size > most_times { return none }
    done += 1
  }

  chain.sorted()
}

// A seat, the seats of those who could take it, and so on. It's none if that leads to someone who
// is free.
pub fn bottleneck(choices: [List<Size>], seat: Size, seat_of: fn(Size) -> Size?) -> List<Size>? {
  var seats: List<Size> = [seat], done = 0
  while done < seats.size {
    for performer in choices[seats[done]] { seats.push_unique(try seat_of(performer)) }
    done += 1
  }

  seats
}

// Whether there's a moment with too few people for an open seat as well as the filled ones. That's
// why most seats stay open, and it's much quicker to find out than by a search.
pub fn is_short_handed(
  seats: Seats,
  choices: [List<Size>],
  cast: [Size?],
  seat: Size,
  absent: Size? = none,
) -> Bool {
  rivals = seats.rivals[seat]
  var tried: Int? = none
  for rival in rivals {
    moment = max(seats.spans[rival].start, seats.spans[seat].start)
    if tried == moment { continue }
    tried = moment
    stuck = bottleneck(choices, seat, performer => {
      if absent == performer { return some(seat) }
      rivals.first_where(it => cast[it] == performer and seats.spans[it].has(moment))
    })

    if stuck is not none { return true }
  }

  false
}

// Fills all of a chain's seats, as (seat, performer), starting from `cast`. Each wish is granted
// unless it can't be along with the earlier ones.
pub fn recast(
  seats: Seats,
  choices: [List<Size>],
  cast: [Size?],
  chain: [Size],
  wishes: [(Size, Size)],
  absent: Size? = none,
) -> List<(Size, Size)>? {
  var search = Search {}, people = List<Size>()
  for seat in chain {
    var numbered = ChainSeat { time: number_of(edit search.times, seats.spans[seat]) }
    if search.times.size > most_showings { return none }
    for performer in choices[seat] {
      if absent == performer { continue }
      person = number_of(edit people, performer)
      numbered.choices.push(person)
      if cast[seat] == performer { numbered.holder = person }
    }

    search.seats.push(numbered)
  }

  search.people.grow_to(people.size, Person {})

  var holders = try search.find()
  for (seat, performer) in wishes {
    at = chain.find(seat) else continue
    person = search.seats[at].choices.first_where(it => people[it] == performer) else continue
    others = replace(edit search.seats[at].choices, [person])
    search.seats[at].holder = person
    if holders[at] == person { continue }
    match search.find() {
      some(granted) => holders = granted
      none => search.seats[at].choices = others
    }
  }

  List.filled_by(chain.size, at => (chain[at], people[holders[at]]))
}

// An item's position in a list, to which it's added if it's new.
fn number_of<T: Equal + Copy>(edit known: List<T>, take item: T) -> Size {
  if known.find(item) is some(at) { return at }
  known.push(item)
  known.size - 1
}

// A search numbers its own seats, people and times. Moment n is the start of time n.
data Search {
  seats: List<ChainSeat> = [],
  people: List<Person> = [],
  times: List<Span> = [],
  steps: Int = 0,
  weights: List<Int> = [],  // by seat
}

// `times_stuck` lets the hardest seats be settled first.
data ChainSeat { time: Size, choices: List<Size> = [], holder: Size? = none, times_stuck: Int = 0 }

data Person {
  may_play: [Bool; most_showings] = [false; most_showings],  // by time
  moments: [Size; most_showings] = [0; most_showings],       // the one that each time is tied to
  seats: [Size?; most_showings] = [none; most_showings],     // by moment
}

// `stuck` has some seats that can't all be filled, whatever is done with the rest.
type Outcome = found | stuck(seats: List<Size>) | gave_up

fn Search.find(edit self) -> List<Size>? {
  for edit person in @people { person.may_play = [false; most_showings] }
  for seat in @seats {
    for person in seat.choices { @people[person].may_play[seat.time] = true }
  }

  if @run(0) is not :found { return none }
  @seats.map(seat => seat.holder else panic("a cast that's found has no open seat"))
}

fn Search.run(edit self, focus: Size) -> Outcome {
  if @seats.size > most_seats and @steps >= most_steps { return :gave_up }
  @steps += 1

  if @cast_loosely(focus) is some(stuck) {
    for at in stuck { @seats[at].times_stuck += 1 }
    return :stuck(stuck)
  }

  // Either they're on at no other time that overlaps this one, or they aren't on at this one.
  Clash { person, time, moment } = @hardest_clash() else return :found
  could_play = @people[person].may_play
  steps_before = @steps
  var stuck = List<Size>()
  for skips_this_time in [false, true] {
    is_hard = @steps - steps_before > patience and @seats.size <= most_seats
    if is_hard and @overstretched() is some(seats) { return :stuck(seats) }

    var may_play = could_play
    for other, span in @times {
      if span.overlaps(@times[time]) and (other == time) == skips_this_time {
        may_play[other] = false
      }
    }

    @people[person].may_play = may_play
    outcome = @run(moment)
    @people[person].may_play = could_play
    :stuck(seats) = outcome else return outcome

    // If keeping them out wasn't to blame, the other way would get stuck on the same seats.
    is_to_blame = seats.any(at => {
      seat = @seats[at]
      may_play[seat.time] != could_play[seat.time] and seat.choices.has(person)
    })

    if not is_to_blame { return outcome }
    for at in seats { stuck.push_unique(at) }
  }

  :stuck(stuck)
}

// Fills every seat, so that nobody has two that are tied to one moment. If it can't, it returns the
// seats that have too few people among them.
fn Search.cast_loosely(edit self, focus: Size) -> List<Size>? {
  for edit person in @people { person.tie(@times, focus) }
  for at in 0..@seats.size {
    if @seats[at].holder.take() is some(person) and @is_free(person, at) { @seat(person, at) }
  }

  var tried = List<Size>()
  for at in 0..@seats.size {
    tried.clear()
    if @seats[at].holder is none and not @fill(at, edit tried) { return tried }
  }

  none
}

// Frees a person, and ties each of their times to a moment in it, which is `focus` if it can be.
// Going from the last start to the first takes the fewest moments.
fn Person.tie(edit self, times: [Span], focus: Size) {
  @seats = [none; most_showings]
  var latest = focus
  for time, span in reverse times {
    if not @may_play[time] { continue }
    if span.has(times[focus].start) {
      @moments[time] = focus
    } else {
      if not span.has(times[latest].start) { latest = time }
      @moments[time] = latest
    }
  }
}

// The seat that they have at the moment that a time is tied to.
fn Person.seat_during(self, time: Size) -> Size? { @seats[@moments[time]] }

fn Search.is_free(self, person: Size, at: Size) -> Bool {
  time = @seats[at].time
  @people[person].may_play[time] and @people[person].seat_during(time) is none
}

fn Search.seat(edit self, person: Size, at: Size) {
  moment = @people[person].moments[@seats[at].time]
  @people[person].seats[moment] = at
  @seats[at].holder = person
}

// The usual search for an augmenting path, which finds a way to fill a seat if there is one.
fn Search.fill(edit self, at: Size, edit tried: List<Size>) -> Bool {
  if @seats[at].choices.first_where(it => @is_free(it, at)) is some(free) {
    @seat(free, at)
    return true
  }

  tried.push(at)
  time = @seats[at].time
  for choice in 0..@seats[at].choices.size {
    person = @seats[at].choices[choice]
    if @people[person].may_play[time]
        and @people[person].seat_during(time) is some(left)
        and not tried.has(left)
        and @fill(left, edit tried) {
      @seat(person, at)
      return true
    }
  }

  false
}

// Looks for weights for the seats that add up to more than the people could carry, even if each
// took the heaviest that they could play. Then those seats can't all be filled. That shows a
// shortage which no one moment has, and which keeping people out one at a time would take
// minutes to find.
fn Search.overstretched(edit self) -> List<Size>? {
  var open_to = List.filled(@people.size, List<Size>())
  for at, seat in @seats {
    for person in seat.choices {
      if @people[person].may_play[seat.time] { open_to[person].push(at) }
    }
  }

  // A seat gets heavier in each round that nobody takes it, and lighter if several do. The weights
  // are kept, since the same shortage often comes up again.
  @weights.grow_to(@seats.size, 0)
  var load = List<Size>()
  for round in 0..most_rounds {
    if round % 8 == 0 and open_to.sum(own => @heaviest_load(own, edit load)) < @weights.sum() {
      return List.filled_by(@seats.size, at => Size(at)).filter(at => @weights[at] > 0)
    }

    for edit weight in @weights { weight += 1 }
    for own in open_to {
      _ = @heaviest_load(own, edit load)
      for at in load { @weights[at] -= 1 }
    }
  }

  none
}

// Picks the seats that weigh most together, of those that one person could have. Returns their
// weight.
fn Search.heaviest_load(self, own: [Size], edit load: List<Size>) -> Int {
  var seat_at = [Size(0); most_showings], weight_at = [0; most_showings]
  for at in own {
    time = @seats[at].time
    if @weights[at] > weight_at[time] { (seat_at[time], weight_at[time]) = (at, @weights[at]) }
  }

  // `most[time]` is what they could carry from that time on.
  var most = [0; most_showings + 1], next = [Size(0); most_showings]
  for time, span in reverse @times {
    next[time] = @times.find_where(it => it.start >= span.end) else @times.size
    most[time] = max(most[time + 1], weight_at[time] + most[next[time]])
  }

  load.clear()
  var time = 0
  while time < @times.size {
    if most[time] == most[time + 1] {
      time += 1
    } else {
      load.push(seat_at[time])
      time = next[time]
    }
  }

  most[0]
}

// Someone is on at a time and at another that overlaps it, from that moment on.
data Clash { person: Size, time: Size, moment: Size }

fn Search.hardest_clash(self) -> Clash? {
  var hardest: Clash? = none, most_stuck = -1
  for at, seat in @seats {
    if seat.times_stuck <= most_stuck { continue }
    person = seat.holder else panic("a loose cast has no open seat")
    for held in @people[person].seats {
      other = held else continue
      time = @seats[other].time
      if other != at and @times[time].overlaps(@times[seat.time]) {
        hardest = Clash { person, time: seat.time, moment: max(time, seat.time) }
        most_stuck = seat.times_stuck
      }
    }
  }

  hardest
}
