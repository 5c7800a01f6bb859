// The terms in which a forecast's claims are stated. None of this is built into the program.
part of forecast

spec fn is_risk_of(assessments: [Assessment], risk: Risk) -> Bool {
  risk.uncovered == assessments.sum(found => found.covers.count(it => it == :uncovered))
    and risk.not_safe
      == risk.uncovered + assessments.sum(found => found.covers.count(it => it == :fragile))
    and risk.open_seats == assessments.sum(found => found.cast.count(it => it is none))
    and risk.fragile_seats == assessments.sum(found => found.is_fragile.count(it => it))
}

pub spec fn Outlook.is_able(self, it: Attendance) -> Bool {
  @slots.get(it.slot) is some(slot)
    and @company.parts.get(it.part) is some(part)
    and @company.performers.get(part.performer) is some(person)
    and (every absence in person.away { slot.day < absence.first or absence.last < slot.day })
    and not slot.barred.has(part.performer)
}

pub spec fn Outlook.attends(self, plan: Plan, it: Attendance) -> Bool {
  plan.added.has(it) or @is_held(plan, it)
}

spec fn Outlook.is_held(self, plan: Plan, it: Attendance) -> Bool {
  @slots.get(it.slot) is some(slot)
    and slot.booked.has(it.part)
    and not plan.dropped.has(it)
    and @is_able(it)
}

// The plan rehearses a part on some day, for one of the blocks before `end`.
spec fn Outlook.rehearses(self, plan: Plan, part: Int, day: Day, end: Int) -> Bool {
  any it in plan.rehearsals {
    it.part == part
      and it.before.block < end
      and @blocks.get(it.before.block) is some(block)
      and block.seats.get(it.before.seat) is some(seat)
      and seat.day == day
  }
}

// The plan has a part in a call on some day, which has ended by the minute `now`.
spec fn Outlook.calls(self, plan: Plan, part: Int, day: Day, now: Int) -> Bool {
  any it: Attendance {
    @attends(plan, it)
      and it.part == part
      and @slots.get(it.slot) is some(slot)
      and slot.day == day
      and slot.span.end <= now
  }
}

// The plan has someone in a call at some time in `span`.
spec fn Outlook.is_in_call(self, plan: Plan, performer: Int, span: Span) -> Bool {
  any it: Attendance {
    @attends(plan, it)
      and @company.parts.get(it.part) is some(part)
      and part.performer == performer
      and @slots.get(it.slot) is some(slot)
      and max(slot.span.start, span.start) < min(slot.span.end, span.end)
  }
}

// A part is played on some day, in one of a block's covered showings.
spec fn Outlook.plays(self, block: Block, found: Assessment, part: Int, day: Day) -> Bool {
  @company.parts.get(part) is some(own) and any number, showing in block.showings {
    showing.day == day
      and found.covers.get(number) is some(:fragile | :safe)
      and any at in showing.first_seat..showing.end_seat {
        at < found.cast.size
          and found.cast[at] == own.performer
          and block.seats[at].role == own.role
      }
  }
}

// A part is renewed on some day in fact, or by a rehearsal for a block before `end`, or by a call
// that has ended by the `minute`, or by one of the `played` blocks.
spec fn Outlook.is_renewal(
  self,
  plan: Plan,
  played: [Assessment],
  end: Int,
  minute: Int,
  part: Int,
  day: Day,
) -> Bool {
  (@clearances.get(part) is some(now) and now.renewed == day)
    or @rehearses(plan, part, day, end)
    or @calls(plan, part, day, minute)
    or any index, found in played {
      index < @blocks.size and @plays(@blocks[index], found, part, day)
    }
}

// A part has had nothing but those renewals, and has only learned changes by rehearsing.
spec fn Outlook.is_earned(
  self,
  plan: Plan,
  played: [Assessment],
  end: Int,
  minute: Int,
  part: Int,
  later: Clearance,
) -> Bool {
  @clearances.get(part) is some(now)
    and later.lapse_days == now.lapse_days
    and (if later.renewed is some(day) { @is_renewal(plan, played, end, minute, part, day) })
    and (later.unlearned == now.unlearned or any day: Day {
      @rehearses(plan, part, day, end) or @calls(plan, part, day, minute)
    })
}

// Someone would be cleared for a seat in the block that comes after those `played`, and isn't away.
spec fn Outlook.would_be_cleared(
  self,
  plan: Plan,
  played: [Assessment],
  seat: Seat,
  performer: Size,
) -> Bool {
  any part, now in @clearances {
    @company.parts.get(part) == Part { performer, role: seat.role }
      and @company.performers.get(performer) is some(person)
      and (every absence in person.away { seat.day < absence.first or absence.last < seat.day })
      and (any day: Day {
        0 <= seat.day - day <= now.lapse_days
          and @is_renewal(plan, played, played.size + 1, seat.span.start, part, day)
      })
      and ((every change in now.unlearned { seat.day < change.first_day }) or any day: Day {
        @rehearses(plan, part, day, played.size + 1) or @calls(plan, part, day, seat.span.start)
      })
  }
}

spec fn Outlook.is_available(
  self,
  plan: Plan,
  played: [Assessment],
  seat: Seat,
  performer: Size,
) -> Bool {
  @would_be_cleared(plan, played, seat, performer)
    and not @is_in_call(plan, performer, seat.span)
    and not seat.barred.has(performer)
}

// The next block's cast and spares are all people who would be cleared by then, and are in no call
// and on no other stage.
spec fn Outlook.is_attainable(self, plan: Plan, played: [Assessment], found: Assessment) -> Bool {
  @blocks.get(played.size) is some(block)
    and is_playable(block, found)
    and every at, seat in block.seats {
      every performer in found.choices[at] { @is_available(plan, played, seat, performer) }
    }
}
