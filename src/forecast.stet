// What would happen if a plan were followed. Nothing here is saved or counts as a clearance.
import ./casting { Span }
import ./clearance { Clearance, Day, Session }
import ./company { Company, Part }
import ./coverage { Assessment }
import ./plans { Attendance, Place, Plan, Rehearsal, Swap }
import ./schedule { Block, Seat }
import ./slots { Slot }
import ./verdicts { Verdicts, are_playable, is_playable }

part forecast_spec

// Where things stand today, and the showings and slots up to the `last` day or linked to it.
pub data Outlook {
  company: read Company,
  clearances: [Clearance],
  blocks: [Block],
  last: Day,
  slots: [Slot] = [],
  keeps_to_slots: Bool = false,  // People rehearse only in the slots, even if there are none.
}

// Less is better, and an earlier field counts for more than all the later ones. The last two give
// credit for a step toward protecting a show that needs several.
pub data Risk { uncovered: Int, not_safe: Int, open_seats: Int, fragile_seats: Int }
pub Risk is Ordered

pub spec fn Risk.counts(self) -> (Int, Int, Int, Int) {
  (@uncovered, @not_safe, @open_seats, @fragile_seats)
}

// Only `follow` makes one, so no other module can pair a plan with another's outcome.
pub type Forecast {
  pub readonly plan: Plan,
  pub readonly assessments: List<Assessment>,
  pub readonly risk: Risk,
  pub readonly recasts: Int,    // the seats that don't go to the person who's planned
  pub readonly shortfall: Int,  // the total for the blocks in which showings overlap

  // Who could take a seat if they weren't in a call, as (place, performer).
  pub readonly called_away: List<(Place, Size)>,
}

// Of two plans that protect as much, the better one disturbs the planned cast less.
pub fn Forecast.rank(self) -> (Risk, Int) { (@risk, @recasts) }

// The counts that matter most: lost showings, dropped bookings, and showings that aren't safe.
pub fn Forecast.main_counts(self) -> (Int, Int, Int) {
  (@risk.uncovered, @plan.dropped.size, @risk.not_safe)
}

// Whether each showing is lost.
pub fn Forecast.losses(self) -> List<Bool> {
  @assessments.flat_map(found => found.covers.map(it => it == :uncovered))
}

pub fn Outlook.seat(self, place: Place) -> read Seat { @blocks[place.block].seats[place.seat] }

pub fn Outlook.performer(self, attendance: Attendance) -> Size {
  @company.parts[attendance.part].performer
}

pub fn Outlook.is_away(self, attendance: Attendance) -> Bool {
  @company.performers[@performer(attendance)].is_away(@slots[attendance.slot].day)
}

// Whether they could be in the slot, going by all that no plan can change.
pub fn Outlook.can_attend(self, attendance: Attendance) -> Bool {
  claim result == @is_able(attendance)

  not @is_away(attendance) and not @slots[attendance.slot].barred.has(@performer(attendance))
}

// Everyone who's in one of a plan's calls.
pub fn Outlook.attendances(self, plan: Plan) -> List<Attendance> {
  claim every it: Attendance { result.has(it) == @attends(plan, it) }

  var held = List<Attendance>()
  for number, slot in @slots {
    for at, part in slot.booked {
      invariant every it: Attendance {
        held.has(it)
          == (@is_held(plan, it)
            and (it.slot < number or (it.slot == number and slot.booked[..at].has(it.part))))
      }

      booking = Attendance { slot: number, part }
      if @can_attend(booking) and not plan.dropped.has(booking) { held.push(booking) }
    }
  }

  held + plan.added
}

// A forecast counts on a rehearsal for all of that day's seats in its block that haven't begun, so
// it's due before the role's first that they aren't barred from.
pub fn Outlook.deadline(self, rehearsal: Rehearsal) -> Span {
  claim every seat in @blocks[rehearsal.before.block].seats {
    if seat.role == @seat(rehearsal.before).role
        and seat.day == @seat(rehearsal.before).day
        and not seat.has_begun
        and not seat.barred.has(@company.parts[rehearsal.part].performer) {
      result.start <= seat.span.start
    }
  }

  wanted = @seat(rehearsal.before)
  var first = wanted.span
  for seat in @blocks[rehearsal.before.block].seats {
    if seat.has_begun or seat.barred.has(@company.parts[rehearsal.part].performer) { continue }
    if seat.role == wanted.role and seat.day == wanted.day and seat.span.start < first.start {
      first = seat.span
    }
  }

  first
}

// Roughly what it costs to follow a plan, in seats to be cast. Copying the clearances counts too.
pub fn Outlook.cost(self) -> Int {
  @blocks.sum(block => block.seats.size) + @clearances.size / 8
}

// The ids of the changes that a suggested rehearsal has to go through.
pub fn Outlook.syllabus(self, part: Size) -> List<Text> {
  last_showing = @blocks.last()?.showings.last()?.day else @last
  last_slot = @slots.last()?.day else @last
  @clearances[part].missed_changes(max(@last, max(last_showing, last_slot)))
    .map(change => change.id)
}

// Goes through the schedule in order, as if each rehearsal, call and covered showing were
// completed.
pub fn Outlook.follow(self, take plan: Plan) -> Forecast {
  claim result.plan == plan and result.assessments.size == @blocks.size
  claim is_risk_of(result.assessments, result.risk)
  claim every index, found in result.assessments {
    @is_attainable(plan, result.assessments[..index], found)
  }

  @follow_reusing(plan, Map())
}

// The same forecast as `follow` makes, but quicker if some of its verdicts have been `kept`.
pub fn Outlook.follow_reusing(self, take plan: Plan, kept: Verdicts) -> Forecast {
  proved require are_playable(@blocks, kept)
  claim result.plan == plan and result.assessments.size == @blocks.size
  claim is_risk_of(result.assessments, result.risk)
  claim every index, found in result.assessments {
    @is_attainable(plan, result.assessments[..index], found)
  }

  var walk = Walk { clearances: copy @clearances }, assessments = List<Assessment>(), recasts = 0
  attendances = @attendances(plan)
  for index, block in @blocks {
    invariant assessments.size == index
    invariant every part, it in walk.clearances {
      @is_earned(plan, assessments, index, walk.now, part, it)
    }

    invariant every at, it in assessments { @is_attainable(plan, assessments[..at], it) }

    choices = @next_choices(edit walk, plan, attendances, assessments)
    found = verdicts.judge_next(@blocks, plan, assessments, kept, choices)
    prove every at, seat in block.seats {
      every performer in found.choices[at] { @is_available(plan, assessments, seat, performer) }
    }

    prove @is_attainable(plan, assessments, found)
    @perform(edit walk.clearances, block, plan.swaps.filter(it => it.place.block == index), found)
    recasts += block.wishes().count(((seat, performer)) => found.cast[seat] != performer)
    assessments.push(found)
  }

  Forecast {
    plan,
    risk: risk_of(assessments),
    shortfall: assessments.sum(it => if it.covers.size > 1 { it.shortfall } else { 0 }),
    assessments,
    recasts,
    called_away: walk.called_away,
  }
}

// How far a forecast has got. The calls that end by the minute `now` have been held.
data Walk {
  clearances: List<Clearance>,
  now: Int = Int.min_value(),
  called_away: List<(Place, Size)> = [],
}

// Who could take each seat of the block after those `played`. On the way, it holds the calls and
// rehearsals that come before each.
fn Outlook.next_choices(
  self,
  edit walk: Walk,
  plan: Plan,
  attendances: [Attendance],
  played: [Assessment],
) -> List<List<Size>> {
  proved require played.size < @blocks.size
  proved require every it: Attendance { attendances.has(it) == @attends(plan, it) }
  proved require every part, it in walk.clearances {
    @is_earned(plan, played, played.size, walk.now, part, it)
  }

  claim every part, it in walk.clearances {
    @is_earned(plan, played, played.size + 1, walk.now, part, it)
  }

  claim result.size == @blocks[played.size].seats.size
  claim every at, seat in @blocks[played.size].seats {
    every performer in result[at] { @is_available(plan, played, seat, performer) }
  }

  index = played.size
  seats = @blocks[index].seats
  var choices = List<List<Size>>(), rehearsed_on: Day? = none, in_calls = List<Size>()
  for at, seat in seats {
    invariant every part, it in walk.clearances {
      @is_earned(plan, played, index + 1, walk.now, part, it)
    }

    // Everyone who's been listed so far is cleared in time, and is in no call meanwhile.
    invariant every done in 0..at {
      every performer in choices[done] { @is_available(plan, played, seats[done], performer) }
    }

    invariant if at > 0 {
      walk.now == seats[at - 1].span.start and every performer: Size {
        if @is_in_call(plan, performer, seats[at - 1].span) { in_calls.has(performer) }
      }
    }

    if at == 0 or seat.span != seats[at - 1].span {
      if seat.span.start < walk.now { panic("seats are in order of their starts") }
      @hold_calls(edit walk.clearances, attendances, walk.now, seat.span.start)
      walk.now = seat.span.start
      in_calls =
        attendances.filter(it => @slots[it.slot].span.overlaps(seat.span)).map(it => @performer(it))
    }

    // Each day's rehearsals wait for that day's first seat that hasn't begun, since a block may
    // be under way or run past midnight.
    if rehearsed_on != seat.day and not seat.has_begun {
      @rehearse(edit walk.clearances, plan, index, seat.day)
      rehearsed_on = seat.day
    }

    prove every part, it in walk.clearances {
      @is_earned(plan, played, index + 1, walk.now, part, it)
    }

    var able = coverage.choices_for(@company, walk.clearances, seat)
    prove every performer in able { @would_be_cleared(plan, played, seat, performer) }
    for performer in in_calls {
      if able.has(performer) {
        walk.called_away.push((Place { block: index, seat: at }, performer))
      }
    }

    able.retain(it => not in_calls.has(it))
    prove every performer in able { @is_available(plan, played, seat, performer) }
    choices.push(able)
  }

  choices
}

// Holds the rehearsals that a plan has for one block on one day.
fn Outlook.rehearse(self, edit clearances: List<Clearance>, plan: Plan, block: Size, day: Day) {
  claim clearances.size == old clearances.size
  claim every part, was in old clearances {
    clearances[part] == was
      or (clearances[part].lapse_days == was.lapse_days
        and clearances[part].renewed == day
        and @rehearses(plan, part, day, block + 1))
  }

  for rehearsal in plan.rehearsals {
    if rehearsal.before.block != block or @seat(rehearsal.before).day != day { continue }
    clearances[rehearsal.part].record(@lesson(rehearsal.part, day))
  }
}

// Holds the calls that end after one minute, and by another.
fn Outlook.hold_calls(
  self,
  edit clearances: List<Clearance>,
  attendances: [Attendance],
  after: Int,
  until: Int,
) {
  claim clearances.size == old clearances.size
  claim every part, was in old clearances {
    clearances[part] == was
      or (clearances[part].lapse_days == was.lapse_days and any it in attendances {
        it.part == part
          and @slots.get(it.slot) is some(slot)
          and slot.span.end <= until
          and (clearances[part].renewed == slot.day or clearances[part].renewed == was.renewed)
      })
  }

  for it in attendances {
    slot = @slots[it.slot]
    if not after < slot.span.end <= until { continue }

    // They aren't in order, and last night's call may end after someone was renewed today.
    day = max(slot.day, clearances[it.part].renewed else slot.day)
    clearances[it.part].record(@lesson(it.part, day))
  }
}

fn Outlook.lesson(self, part: Size, day: Day) -> Session {
  Session { day, activity: :rehearsal(:named(@syllabus(part))), is_completed: true }
}

// A seat that's neither planned nor swapped renews nobody, since there's no telling who will be
// given it.
fn Outlook.perform(
  self,
  edit clearances: List<Clearance>,
  block: Block,
  swaps: [Swap],
  found: Assessment,
) {
  claim clearances.size == old clearances.size
  claim every part, was in old clearances {
    clearances[part].lapse_days == was.lapse_days
      and clearances[part].unlearned == was.unlearned
      and (clearances[part].renewed == was.renewed
        or (clearances[part].renewed is some(day) and @plays(block, found, part, day)))
  }

  for index, showing in block.showings {
    if found.covers[index] == :uncovered { continue }
    for at in showing.first_seat..showing.end_seat {
      performer = found.cast[at] else panic("a covered showing has no open seat")
      is_swapped_in = swaps.any(it => it.place.seat == at and it.performer == performer)
      if block.seats[at].planned is none and not is_swapped_in { continue }
      part = @company.find_part(performer, block.seats[at].role)
        else panic("only a role's own performers are cast in it")
      clearances[part].record(Session {
        day: showing.day,
        activity: :performance,
        is_completed: true,
      })
    }
  }
}

fn risk_of(assessments: [Assessment]) -> Risk {
  uncovered = coverage.count(assessments, :uncovered)
  Risk {
    uncovered,
    not_safe: uncovered + coverage.count(assessments, :fragile),
    open_seats: assessments.sum(found => found.cast.count(holder => holder is none)),
    fragile_seats: assessments.sum(found => found.is_fragile.count(it => it)),
  }
}

// The seats of covered showings that wouldn't go as planned. Filling an unplanned seat only counts
// if it keeps someone cleared, or takes them out of a planned one.
pub fn Outlook.swapped_seats(self, found: Forecast) -> List<Place> {
  var places = List<Place>()
  for index, block in @blocks {
    for number, showing in block.showings {
      if found.assessments[index].covers[number] == :uncovered { continue }
      for at in showing.first_seat..showing.end_seat {
        (seat, place) = (block.seats[at], Place { block: index, seat: at })
        performer =
          found.assessments[index].cast[at] else panic("a covered showing has no open seat")
        if seat.planned == performer { continue }
        if seat.planned is not none
            or found.plan.swaps.has(Swap { performer, place })
            or block.seats.any(it => it.planned == performer and it.span.overlaps(seat.span)) {
          places.push(place)
        }
      }
    }
  }

  places
}
