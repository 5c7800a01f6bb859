// The upcoming showings, and who is planned for them.
import time
import ./casting { Seats, Span }
import ./clearance { Clearance, Day }
import ./company { Company }
import ./listings { Draft, minutes_per_day }
import ./stage

// One role in one showing.
pub data Seat {
  role: Size,
  day: Day,
  span: Span,
  planned: Size?,
  has_begun: Bool,
  is_on_stage: Bool,        // Its showing is, so whoever is planned is playing it.
  barred: List<Size> = [],  // performers who are on stage in another showing meanwhile
}

// Whether someone could be got ready for a seat, if they aren't cleared for it.
pub fn Seat.allows_rehearsal(self, company: Company, performer: Size) -> Bool {
  not @has_begun and not @barred.has(performer) and not company.performers[performer].is_away(@day)
}

// One performance of a show. Its seats are `first_seat..end_seat` of its block.
pub data Showing { show: Size, day: Day, span: Span, first_seat: Size, end_seat: Size }

pub fn Showing.has_seat(self, seat: Size) -> Bool { @first_seat <= seat < @end_seat }

// Showings that are linked by overlaps, in order of their starts. They have to be cast together.
pub type Block {
  pub readonly showings: List<Showing>,
  pub readonly seats: List<Seat>,
  pub readonly layout: Seats,
}
  claim @layout.spans == @seats.map(seat => seat.span)
  claim every at, showing in @showings {
    showing.end_seat <= @seats.size
      and every earlier in 0..at { @showings[earlier].end_seat <= showing.first_seat }
  }
  claim bars_the_stage(@showings, @seats)

// Whoever is on stage in a showing is barred from every seat of another that overlaps it.
spec fn bars_the_stage(showings: [Showing], seats: [Seat]) -> Bool {
  every showing in showings {
    every own, held in seats {
      if showing.has_seat(own) and held.is_on_stage and held.planned is some(performer) {
        every at, seat in seats {
          showing.has_seat(at) or not seat.span.overlaps(held.span) or seat.barred.has(performer)
        }
      }
    }
  }
}

// A showing has one seat for each of its show's roles, on its own day and at its own time.
spec fn seats_every_role(company: Company, seats: [Seat], showing: Showing) -> Bool {
  company.shows.get(showing.show) is some(show)
    and showing.end_seat == showing.first_seat + show.roles.size
    and showing.end_seat <= seats.size
    and every at in showing.first_seat..showing.end_seat {
      seats[at].role == show.roles[at - showing.first_seat]
        and seats[at].day == showing.day
        and seats[at].span == showing.span
    }
}

pub spec fn are_fully_seated(company: Company, blocks: [Block]) -> Bool {
  every block in blocks {
    every showing in block.showings { seats_every_role(company, block.seats, showing) }
  }
}

// No showing overlaps one in another block, so each block can be cast by itself.
pub spec fn are_apart(blocks: [Block]) -> Bool {
  every index, block in blocks {
    every earlier in 0..index {
      every one in blocks[earlier].showings {
        every other in block.showings { one.span.end <= other.span.start }
      }
    }
  }
}

// Puts showings in order, marks those that are on stage, and groups those that overlap.
pub fn arrange(company: Company, clearances: [Clearance], drafts: [Draft]) -> List<Block> {
  claim are_fully_seated(company, result) and are_apart(result)

  var in_order = drafts.sorted_by(draft => (draft.span.start, draft.show))
  stage.mark(company, clearances, edit in_order)
  into_blocks(company, in_order)
}

// The blocks that there would be if some showings, as (block, showing), weren't scheduled.
pub fn without(company: Company, blocks: [Block], dropped: Set<(Size, Size)>) -> List<Block> {
  var drafts = List<Draft>()
  for index, block in blocks {
    for number, it in block.showings {
      if dropped.has((index, number)) { continue }
      seats = block.seats[it.first_seat..it.end_seat]
      var draft = Draft {
        show: it.show,
        day: it.day,
        span: it.span,
        has_begun: seats[0].has_begun,
        is_on_stage: seats[0].is_on_stage,
      }

      for seat in seats {
        if seat.planned is some(performer) { draft.planned[seat.role] = performer }
      }

      drafts.push(draft)
    }
  }

  into_blocks(company, drafts.sorted_by(draft => (draft.span.start, draft.show)))
}

fn into_blocks(company: Company, in_order: [Draft]) -> List<Block> {
  proved require every at, draft in in_order {
    every earlier in 0..at { in_order[earlier].span.start <= draft.span.start }
  }

  claim are_fully_seated(company, result) and are_apart(result)
  claim result.sum(block => block.showings.size) == in_order.size

  var blocks = List<Block>(), first = 0, latest_end = Int.min_value()
  for at, draft in in_order {
    invariant blocks.sum(block => block.showings.size) == first
    invariant every done in 0..at { in_order[done].span.end <= latest_end }
    invariant every block in blocks {
      every showing in block.showings {
        every later in first..in_order.size { showing.span.end <= in_order[later].span.start }
      }
    }

    latest_end = max(latest_end, draft.span.end)
    if in_order.get(at + 1) is some(next) and next.span.start < latest_end { continue }
    blocks.push(block_of(company, in_order[first..at + 1]))
    first = at + 1
  }

  blocks
}

fn block_of(company: Company, drafts: [Draft]) -> Block {
  claim result.showings.size == drafts.size
  claim every at, showing in result.showings {
    (showing.show, showing.day, showing.span) == (drafts[at].show, drafts[at].day, drafts[at].span)
      and seats_every_role(company, result.seats, showing)
  }

  var showings = List<Showing>(), seats = List<Seat>()
  for draft in drafts {
    first_seat = seats.size
    for role in company.shows[draft.show].roles {
      seats.push(Seat {
        role,
        day: draft.day,
        span: draft.span,
        planned: draft.planned.get(role),
        has_begun: draft.has_begun,
        is_on_stage: draft.is_on_stage,
      })
    }

    showings.push(Showing {
      show: draft.show,
      day: draft.day,
      span: draft.span,
      first_seat,
      end_seat: seats.size,
    })
  }

  layout = Seats.new(seats.map(seat => seat.span))
  Block { showings, seats: with_bars(showings, seats), layout }
}

fn with_bars(showings: [Showing], seats: [Seat]) -> List<Seat> {
  claim bars_the_stage(showings, result) and result.size == seats.size
  claim every at, seat in seats { result[at] == Seat { ..seat, barred: result[at].barred } }

  List.filled_by(seats.size, at => Seat { ..seats[at], barred: barred_from(showings, seats, at) })
}

fn barred_from(showings: [Showing], seats: [Seat], at: Size) -> List<Size> {
  proved require at < seats.size
  claim every showing in showings {
    every own, held in seats {
      if showing.has_seat(own) and held.is_on_stage and held.planned is some(performer) {
        showing.has_seat(at) or not seats[at].span.overlaps(held.span) or result.has(performer)
      }
    }
  }

  var barred = List<Size>()
  for own, held in seats {
    if held.performer_on_stage() is some(performer)
        and seats[at].span.overlaps(held.span)
        and showings.any(it => it.has_seat(own) and not it.has_seat(at)) {
      barred.push(performer)
    }
  }

  barred
}

pub fn Seat.performer_on_stage(self) -> Size? {
  if @is_on_stage { @planned } else { none }
}

// The planned cast, as (seat, performer).
pub fn Block.wishes(self) -> List<(Size, Size)> {
  var wishes = List<(Size, Size)>()
  for at, seat in @seats {
    if seat.planned is some(performer) { wishes.push((at, performer)) }
  }

  wishes
}

// Whether it's another block over again at a different time, as far as casting goes.
pub fn Block.repeats(self, other: Block) -> Bool {
  if @seats.size != other.seats.size or @showings.size != other.showings.size { return false }
  for at, showing in @showings {
    was = other.showings[at]
    if showing.first_seat != was.first_seat or showing.end_seat != was.end_seat { return false }
  }

  delay = @showings[0].span.start - other.showings[0].span.start
  for at, seat in @seats {
    was = other.seats[at]
    if seat.planned != was.planned
        or seat.is_on_stage != was.is_on_stage
        or seat.span.start != was.span.start + delay
        or seat.span.end != was.span.end + delay {
      return false
    }
  }

  true
}

pub fn Block.showing_of(self, seat: Size) -> Size {
  @showings.find_where(it => it.has_seat(seat)) else panic("every seat is in a showing")
}

// Such as "2027-01-09 14:30".
pub fn start_text(span: Span) -> Text {
  date = time.Date.from_day_number(span.start.floor_div(minutes_per_day))
  "{date} {clock_text(span.start)}"
}

// Such as "14:30".
pub fn clock_text(minutes: Int) -> Text {
  minute = minutes.floor_mod(minutes_per_day)
  "{(minute / 60).zero_pad(2)}:{(minute % 60).zero_pad(2)}"
}
