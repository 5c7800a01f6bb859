// Builds a plan of calls in a park of any size, by making the move that helps most, over and over.
// This can miss a better plan.
import parallel
import ./calls
import ./casebook { Baseline }
import ./casting { Span }
import ./crews { Candidate }
import ./forecast { Forecast, Outlook }
import ./plans { Attendance, Plan, Swap }
import ./ranking { is_better, is_preferred }

// How many times every move is tried afresh. One move can make another worthwhile.
const most_rounds = 3

// How many of the most promising moves are compared before one is made.
const batch_size = 4

// Who may be picked for a call: those whom no show could use meanwhile, those who have a spare
// there too, all who are in no other call, or even those who are in another's way.
type Reach = idle | spared | uncalled | anyone

type Move =
  | fill(slot: Size, Reach)
  | squeeze(slot: Size, other: Size)  // fills a call by trading people with another of its show's
  | release(bookings: List<Attendance>)

// What a move adds to each of the counts that plans rank by, so less is better.
type Gain = ((Int, Int, Int), Int, Int)

fn gain(after: Forecast, before: Forecast) -> Gain {
  (now, was) = (after.main_counts(), before.main_counts())
  (
    (now.0 - was.0, now.1 - was.1, now.2 - was.2),
    after.risk.open_seats - before.risk.open_seats,
    after.risk.fragile_seats - before.risk.fragile_seats,
  )
}

pub type Search { outlook: Outlook, pub readonly joinable: List<List<Attendance>> }

pub fn Search.new(outlook: Outlook) -> Search {
  Search { outlook, joinable: calls.joinable(outlook) }
}

// A search that only adds some of those whom this one may.
pub fn Search.only(self, may_join: fn(Attendance) -> Bool) -> Search {
  Search { outlook: @outlook, joinable: @joinable.map(all => all.filter(it => may_join(it))) }
}

// Adds people and drops bookings for as long as that helps, with up to `limit` new calls.
pub fn Search.grown(self, take start: Plan, limit: Size) -> Forecast {
  // Trimming is slow in a large park, so it waits for the moves to run out. It may make room for
  // more.
  var current = Baseline(@outlook, start)
  _ = @settle(edit current, limit)
  if @trim(edit current, steps_of(current.forecast.plan)) and @settle(edit current, limit) {
    _ = @trim(edit current, steps_of(current.forecast.plan))
  }

  current.forecast
}

// Returns whether any move was made.
fn Search.settle(self, edit current: Baseline, limit: Size) -> Bool {
  slots = List.filled_by(@outlook.slots.size, slot => slot)
  for round in 0..most_rounds {
    moves = @releases(current.forecast).map(it => Move.release(it))
      + slots.flat_map(slot => Reach.all.map(reach => Move.fill(slot, reach)))
      + @squeezes(current.forecast.plan)
    helpful = @helpful(current, moves, limit)
    if helpful.is_empty() { return round > 0 }
    @make_moves(edit current, helpful, limit)
  }

  true
}

// One for each call that people are added to and its show's next, and one the other way round.
fn Search.squeezes(self, plan: Plan) -> List<Move> {
  var moves = List<Move>(), latest = Map<Size, Size>()
  for slot in Set.of(plan.added.map(it => it.slot)) {
    show = @outlook.slots[slot].show
    if latest.get(show) is some(earlier) {
      moves.extend([Move.squeeze(earlier, slot), Move.squeeze(slot, earlier)])
    }

    latest[show] = slot
  }

  moves
}

// The sets of bookings that are worth dropping: those that keep people from a lost showing or its
// neighbors, each of those alone, and all that keep people from its block.
pub fn Search.releases(self, current: Forecast) -> List<List<Attendance>> {
  outlook = @outlook
  held = outlook.attendances(Plan { dropped: current.plan.dropped })
  var sets = Set<List<Attendance>>()
  for index, block in outlook.blocks {
    covers = current.assessments[index].covers
    if not covers.has(:uncovered) { continue }
    var in_the_way = List<(Span, Attendance)>()
    for (place, performer) in current.called_away.filter(it => it.0.block == index) {
      span = outlook.seat(place).span
      for it in held {
        if outlook.performer(it) == performer and outlook.slots[it.slot].span.overlaps(span) {
          in_the_way.push((span, it))
        }
      }
    }

    for number, showing in block.showings {
      if covers[number] != :uncovered { continue }
      near = Set.of(in_the_way.filter(it => it.0.overlaps(showing.span)).map(it => it.1)).keys()
      sets.extend(near.map(it => List.filled(1, it)) + [near])
    }

    _ = sets.add(Set.of(in_the_way.map(it => it.1)).keys())
  }

  sets.keys().filter(it => not it.is_empty())
}

// The moves that would make the plan better, with just one for each plan that they lead to.
fn Search.helpful(self, current: Baseline, moves: [Move], limit: Size) -> List<(Gain, Move)> {
  before = current.forecast
  var by_plan = Map<Plan, Move>()
  for at, plan in parallel.map(moves, move => @plan_after(before, move, limit)) {
    if plan != before.plan { _ = by_plan.get_or_insert(plan, moves[at]) }
  }

  gains = parallel.map(by_plan.entry_list(), it => {
    found = current.follow(it.key)
    if is_better(@outlook, found, before) { some((gain(found, before), it.value)) } else { none }
  })

  gains.filter_map(it => it)
}

// Makes each of the moves that still helps, the best first. After each, it only looks again at
// those that promised most, since the rest seldom gain by it.
fn Search.make_moves(self, edit current: Baseline, take moves: List<(Gain, Move)>, limit: Size) {
  var queue = moves
  while not queue.is_empty() {
    queue.sort_by(it => it.0)
    rest = queue.split_off(min(batch_size, queue.size))
    before = current.forecast
    var tried =
      parallel.map(queue, ((_, move)) => (move, current.follow(@plan_after(before, move, limit))))
    tried.retain(((_, found)) => is_better(@outlook, found, before))
    queue = tried.map(((move, found)) => (gain(found, before), move)) + rest
    if queue[..tried.size].all(it => rest.first() is some((promised, _)) and promised < it.0) {
      continue
    }

    var leader = 0
    for at, (_, found) in tried {
      if is_preferred(@outlook, found, tried[leader].1) { leader = at }
    }

    _ = queue.remove(leader)
    known = steps_of(before.plan)
    current.adopt(tried[leader].1.plan)
    _ = @trim(edit current, steps_of(current.forecast.plan).filter(it => not known.has(it)))
  }
}

// It's the same plan if the move can't be made.
fn Search.plan_after(self, current: Forecast, move: Move, limit: Size) -> Plan {
  outlook = @outlook
  match move {
    :release(bookings) => calls.less(outlook, current.plan, bookings)
    :squeeze(slot, other) => {
      fitting = @joinable[slot].filter(it => @squeezed(current.plan, it, other) is not none)
      var plan = copy current.plan
      for it in crews.pick(outlook, current, fitting.map(attendance => Candidate {
        attendance,
        displaces: false,
      })) {
        if @squeezed(plan, it, other) is some(fuller) { plan = fuller }
      }

      plan
    }
    :fill(slot, reach) => {
      open = calls.new_calls(outlook, current.plan)
      if outlook.slots[slot].booked.is_empty() and not open.has(slot) and open.size >= limit {
        return current.plan
      }

      crew = crews.pick(outlook, current, @candidates(current, slot, reach))
      calls.plus(outlook, current.plan, crew)
    }
  }
}

// Adds someone to a call. Whoever is in their way moves to the `other` slot, whoever is in the way
// there moves back, and so on. It's none if one of them can't.
fn Search.squeezed(self, start: Plan, joining: Attendance, other: Size) -> Plan? {
  pair = [joining.slot, other]
  var staying = @outlook.attendances(start)
  var placed = List<Attendance>()
  var waiting: List<Attendance> = [joining]
  while waiting.pop() is some(next) {
    if not @joinable[next.slot].has(next) or placed.any(it => calls.clashes(@outlook, it, next)) {
      return none
    }

    for it in staying.filter(it => calls.clashes(@outlook, it, next)) {
      if not pair.has(it.slot) or not start.added.has(it) { return none }
      staying.retain(kept => kept != it)
      waiting.push(Attendance { ..it, slot: if it.slot == other { joining.slot } else { other } })
    }

    placed.push(next)
  }

  calls.plus(@outlook, start, placed)
}

fn Search.candidates(self, current: Forecast, slot: Size, reach: Reach) -> List<Candidate> {
  outlook = @outlook
  span = outlook.slots[slot].span
  var wanted = Set<Size>()
  for index, block in outlook.blocks {
    found = current.assessments[index]
    for number, showing in block.showings {
      if found.covers[number] == :uncovered or not showing.span.overlaps(span) { continue }
      for at in showing.first_seat..showing.end_seat {
        match reach {
          :idle => wanted.extend(found.choices[at])
          :spared => if found.is_fragile[at] and found.cast[at] is some(holder) {
            _ = wanted.add(holder)
          }
          :uncalled | :anyone => {}
        }
      }
    }
  }

  meanwhile =
    outlook.attendances(current.plan).filter(it => outlook.slots[it.slot].span.overlaps(span))
  @joinable[slot]
    .filter(it => not wanted.has(outlook.performer(it)))
    .map(attendance => Candidate {
      attendance,
      displaces: meanwhile.any(it => calls.clashes(outlook, it, attendance)),
    })
    .filter(it => reach == :anyone or not it.displaces)
}

// One thing that a plan asks for.
type Step = drop(Attendance) | add(Attendance) | swap(Swap)

// They're in the order in which they're best done without.
fn steps_of(plan: Plan) -> List<Step> {
  plan.dropped.map(it => Step.drop(it))
    + plan.added.reversed().map(it => Step.add(it))
    + plan.swaps.map(it => Step.swap(it))
}

// Takes back each of some steps that isn't needed, and returns whether there were any.
fn Search.trim(self, edit current: Baseline, steps: [Step]) -> Bool {
  needless =
    parallel.map(steps, step => @without(current, step).map(_ => step)).filter_map(it => it)
  for step in needless {
    if @without(current, step) is some(shorter) { current.adopt(shorter) }
  }

  not needless.is_empty()
}

// It's none if the step is needed.
fn Search.without(self, current: Baseline, step: Step) -> Plan? {
  plan = current.forecast.plan
  shorter = match step {
    :drop(booking) => calls.plus(@outlook, plan, [booking])
    :add(it) => calls.less(@outlook, plan, [it])
    :swap(swap) => plan.less_swap(swap)
  }

  if is_better(@outlook, current.forecast, current.follow(shorter)) { none } else { shorter }
}
