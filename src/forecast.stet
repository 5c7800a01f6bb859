// What would happen if a plan were followed. Nothing here is saved or counts as a clearance.
import ./casting { Span }
import ./clearance { Clearance, Day, Session }
import ./company { Company }
import ./coverage { Assessment }
import ./schedule { Block, Seat, Showing }

// Where things stand today, and the showings up to the `last` day.
pub data Outlook { company: read Company, clearances: [Clearance], blocks: [Block], last: Day }

// A seat's position in the schedule.
pub data Place { block: Size, seat: Size }

// It's held in time for the seat at `before`, on the same day.
pub data Rehearsal { part: Size, before: Place }

// Puts someone on while they're still cleared, so that their clearance doesn't run out.
pub data Swap { performer: Size, place: Place }

pub data Plan { rehearsals: List<Rehearsal> = [], swaps: List<Swap> = [] }

// The rehearsals are kept in order, so that a set of them is one plan however it was put together.
pub fn Plan.plus(self, more: [Rehearsal]) -> Plan {
  claim result.rehearsals.size == @rehearsals.size + more.size

  rehearsals = (copy @rehearsals + more).sorted_by(it => (it.before.block, it.before.seat, it.part))
  Plan { ..self, rehearsals }
}

pub fn Plan.less_rehearsal(self, rehearsal: Rehearsal) -> Plan {
  Plan { ..self, rehearsals: @rehearsals.filter(it => it != rehearsal) }
}

pub fn Plan.less_swap(self, swap: Swap) -> Plan {
  Plan { ..self, swaps: @swaps.filter(it => it != swap) }
}

// Less is better, and an earlier field counts for more than all the later ones. The last two give
// credit for a step toward protecting a show that needs several.
pub data Risk { uncovered: Int, not_safe: Int, open_seats: Int, fragile_seats: Int }
pub Risk is Ordered

pub data Forecast {
  plan: Plan,
  assessments: List<Assessment>,
  risk: Risk,
  recasts: Int,    // the seats that don't go to the person who's planned
  shortfall: Int,  // the total for the blocks in which showings overlap
}

// Of two plans that protect as much, the better one disturbs the planned cast less.
pub fn Forecast.rank(self) -> (Risk, Int) { (@risk, @recasts) }

pub fn Outlook.seat(self, place: Place) -> Seat { @blocks[place.block].seats[place.seat] }

// A forecast counts on a rehearsal throughout its block, so it's due before the role's first seat
// there that day.
pub fn Outlook.deadline(self, rehearsal: Rehearsal) -> Span {
  claim every seat in @blocks[rehearsal.before.block].seats {
    if seat.role == @seat(rehearsal.before).role and seat.day == @seat(rehearsal.before).day {
      result.start <= seat.span.start
    }
  }

  wanted = @seat(rehearsal.before)
  var first = wanted.span
  for seat in @blocks[rehearsal.before.block].seats {
    if seat.role == wanted.role and seat.day == wanted.day and seat.span.start < first.start {
      first = seat.span
    }
  }

  first
}

// Roughly what it costs to follow a plan, in seats to be cast. Copying the clearances counts too.
pub fn Outlook.cost(self) -> Int {
  @blocks.sum(block => block.seats.size) + @clearances.size / 8
}

// The ids of the changes that a suggested rehearsal has to go through.
pub fn Outlook.syllabus(self, part: Size) -> List<Text> {
  @clearances[part].missed_changes(@last).map(change => change.id)
}

// Goes through the schedule in order, as if each rehearsal and each covered showing were completed.
pub fn Outlook.follow(self, take plan: Plan) -> Forecast {
  claim result.plan == plan

  var clearances = copy @clearances, assessments = List<Assessment>(), recasts = 0
  for index, block in @blocks {
    for rehearsal in plan.rehearsals {
      if rehearsal.before.block != index { continue }
      clearances[rehearsal.part].record(Session {
        day: @seat(rehearsal.before).day,
        activity: :rehearsal(:named(@syllabus(rehearsal.part))),
        is_completed: true,
      })
    }

    swaps = plan.swaps.filter(swap => swap.place.block == index)
    wishes = swaps.map(swap => (swap.place.seat, swap.performer))
    found = coverage.explain(block, coverage.assess(@company, clearances, block, wishes))
    @perform(edit clearances, block, swaps, found)
    recasts += block.wishes().count(((seat, performer)) => found.cast[seat] != performer)
    assessments.push(found)
  }

  shortfall = assessments.sum(it => if it.covers.size > 1 { it.shortfall } else { 0 })
  Forecast { plan, risk: risk_of(assessments), assessments, recasts, shortfall }
}

// A seat that's neither planned nor swapped renews nobody, since there's no telling who will be
// given it.
fn Outlook.perform(
  self,
  edit clearances: List<Clearance>,
  block: Block,
  swaps: [Swap],
  found: Assessment,
) {
  for index, showing in block.showings {
    if found.covers[index] == :uncovered { continue }
    for at in showing.first_seat..showing.end_seat {
      performer = found.cast[at] else panic("a covered showing has no open seat")
      is_swapped_in = swaps.any(it => it.place.seat == at and it.performer == performer)
      if block.seats[at].planned is none and not is_swapped_in { continue }
      part = @company.find_part(performer, block.seats[at].role)
        else panic("only a role's own performers are cast in it")
      clearances[part].record(Session {
        day: showing.day,
        activity: :performance,
        is_completed: true,
      })
    }
  }
}

fn risk_of(assessments: [Assessment]) -> Risk {
  uncovered = coverage.count(assessments, :uncovered)
  Risk {
    uncovered,
    not_safe: uncovered + coverage.count(assessments, :fragile),
    open_seats: assessments.sum(found => found.cast.count(holder => holder is none)),
    fragile_seats: assessments.sum(found => found.is_fragile.count(it => it)),
  }
}

// Compares two forecasts' risks, apart from the showings that overlap others and are lost in both.
// Those only get who is left free, so their gaps would count against a neighbor's spare.
pub fn Outlook.protects_more(self, one: Forecast, other: Forecast) -> Bool {
  @risk_at_stake(one, other) < @risk_at_stake(other, one)
}

fn Outlook.risk_at_stake(self, one: Forecast, other: Forecast) -> Risk {
  var risk = one.risk
  for index, block in @blocks {
    if block.showings.size == 1 { continue }
    for number, showing in block.showings {
      if one.assessments[index].covers[number] == :uncovered
          and other.assessments[index].covers[number] == :uncovered {
        (open, fragile) = gaps(one.assessments[index], showing)
        risk.open_seats -= open
        risk.fragile_seats -= fragile
      }
    }
  }

  risk
}

// How many showings have fewer open roles, or else fewer fragile ones, with `better` than `worse`.
pub fn Outlook.showings_helped(self, better: Forecast, worse: Forecast) -> Int {
  var helped = 0
  for index, block in @blocks {
    helped += block.showings.count(showing => {
      gaps(better.assessments[index], showing) < gaps(worse.assessments[index], showing)
    })
  }

  helped
}

fn gaps(found: Assessment, showing: Showing) -> (Int, Int) {
  (
    found.cast[showing.first_seat..showing.end_seat].count(holder => holder is none),
    found.is_fragile[showing.first_seat..showing.end_seat].count(it => it),
  )
}
