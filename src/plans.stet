// What the stage manager may be asked to do: hold rehearsals or calls, and make swaps.

// A seat's position in the schedule.
pub data Place { block: Size, seat: Size }

// It's held in time for the seat at `before`, on the same day.
pub data Rehearsal { part: Size, before: Place }

// Puts someone on while they're still cleared, so that their clearance doesn't run out.
pub data Swap { performer: Size, place: Place }

// One person's place in a call, which is a slot with people.
pub data Attendance { slot: Size, part: Size }
pub Attendance is Ordered

// A plan has `rehearsals` at no set time, or else it has calls. Those are the bookings that aren't
// `dropped`, and the people who are `added`.
pub data Plan {
  rehearsals: List<Rehearsal> = [],
  swaps: List<Swap> = [],
  added: List<Attendance> = [],
  dropped: List<Attendance> = [],
}

// The rehearsals are kept in order, so that a set of them is one plan however it was put together.
pub fn Plan.plus(self, more: [Rehearsal]) -> Plan {
  claim result.rehearsals.size == @rehearsals.size + more.size

  rehearsals = (copy @rehearsals + more).sorted_by(it => (it.before.block, it.before.seat, it.part))
  Plan { ..self, rehearsals }
}

// Takes out just one, so that a rehearsal that's in a plan twice is seen to be needless.
pub fn Plan.less_rehearsal(self, rehearsal: Rehearsal) -> Plan {
  claim result.swaps == @swaps and result.rehearsals.size <= @rehearsals.size
  claim if @rehearsals.has(rehearsal) {
    is_permutation(result.rehearsals + [rehearsal], @rehearsals)
  }

  var shorter = copy self
  if @rehearsals.find(rehearsal) is some(at) { _ = shorter.rehearsals.remove(at) }
  shorter
}

pub fn Plan.less_swap(self, swap: Swap) -> Plan {
  Plan { ..self, swaps: @swaps.filter(it => it != swap) }
}

// A block's swaps, as (seat, performer).
pub fn Plan.swaps_in(self, block: Size) -> List<(Size, Size)> {
  @swaps.filter(it => it.place.block == block).map(it => (it.place.seat, it.performer))
}
