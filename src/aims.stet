// Works out which rehearsals could bring a block's showings up to a wanted cover.
//
// Showings can only go on together if the seats that are in use at each moment can all have
// different people. Some seats that have fewer people among them than that are a bottleneck. So are
// seats that have just enough, if one of them has to be safe. Only a rehearsal that brings in
// someone new can mend a bottleneck, so the search can leave out all the others.
import ./casting { Seats }
import ./chains
import ./company { Company }
import ./coverage { Cover }
import ./schedule { Block, Seat }

// How many showings are not covered, and how many aren't safe. Less is better.
pub type Exposure = (Int, Int)

pub fn exposure(covers: [Cover]) -> Exposure {
  (covers.count(it => it == :uncovered), covers.count(it => it != :safe))
}

// Every way for some showings to turn out.
pub fn outcomes(showings: Size) -> List<List<Cover>> {
  var found: List<List<Cover>> = [[]]
  for _ in 0..showings {
    found = found.flat_map(covers => Cover.all.map(cover => copy covers + [cover]))
  }

  found
}

// Someone whom a rehearsal would clear for a seat.
data Learner { part: Size, performer: Size }

// A seat that has to be filled.
data Need { choices: List<Size>, learners: List<Learner>, must_be_safe: Bool }

fn Need.choices_after(self, parts: [Size]) -> List<Size> {
  copy @choices + @learners.filter(it => parts.has(it.part)).map(it => it.performer)
}

// The seats that are in use together, at each of the busiest moments.
pub type Aim { moments: List<List<Need>> }

// `covers` has the least that's wanted for each showing, and `choices` who can take each seat now.
pub fn Aim.new(company: Company, block: Block, choices: [List<Size>], covers: [Cover]) -> Aim {
  going = List
    .filled_by(covers.size, at => (block.showings[at], covers[at]))
    .filter(((_, cover)) => cover != :uncovered)
  var moments = List<List<Need>>()
  for at, (last, _) in going {
    on = going[..=at].filter(((showing, _)) => showing.span.overlaps(last.span))

    // If they're all still on when the next one starts, that moment is busier.
    if going.get(at + 1) is some((next, _))
        and on.all(((showing, _)) => showing.span.overlaps(next.span)) {
      continue
    }

    var needs = List<Need>()
    for (showing, cover) in on {
      for seat in showing.first_seat..showing.end_seat {
        learners = learners_for(company, block.seats[seat], choices[seat])
        needs.push(Need { choices: choices[seat], learners, must_be_safe: cover == :safe })
      }
    }

    moments.push(needs)
  }

  Aim { moments }
}

fn learners_for(company: Company, seat: Seat, choices: [Size]) -> List<Learner> {
  company.roles[seat.role].parts
    .map(part => Learner { part, performer: company.parts[part].performer })
    .filter(it => not choices.has(it.performer) and seat.allows_rehearsal(company, it.performer))
}

// With no bottleneck an aim can still be missed, as other showings may get the people first.
pub type Prospect = no_bottleneck | needs_one_of(parts: List<Size>) | out_of_reach

// What it would take to meet the aim with up to `room` rehearsals, after those of some `parts`.
pub fn Aim.prospect(self, room: Size, parts: [Size] = []) -> Prospect {
  var mends = List<List<Size>>()  // for each bottleneck, the parts that could mend it
  for needs in @moments {
    choices = needs.map(need => need.choices_after(parts))
    cast = casting.cast_seats(Seats.at_once(needs.size), choices, [])
    open = cast.count(holder => holder is none)
    if open > room { return :out_of_reach }
    var seen = List<List<Size>>()
    for seat, need in needs {
      if (cast[seat] is none or need.must_be_safe)
          and chains.bottleneck(choices, seat, it => cast.find(some(it))) is some(seats) {
        // A rehearsal fills one seat at most, and a spare takes one more.
        if need.must_be_safe and open == room { return :out_of_reach }
        if seen.any(it => it.size == seats.size and it.has(seat)) { continue }
        seen.push(seats)
        mends.push(newcomers(needs, cast, seats))
      }
    }
  }

  mends.sort_by(it => it.size)
  fewest = mends.first() else return :no_bottleneck

  // The last rehearsal has to mend them all.
  needed = fewest.filter(part => room > 1 or mends.all(it => it.has(part)))
  if needed.is_empty() or count_apart(mends) > room { return :out_of_reach }
  :needs_one_of(needed)
}

// Sets of up to `room` parts whose rehearsals leave no bottleneck, with the smallest first. It
// looks at no more than `width` sets of each size.
pub fn Aim.remedies(self, room: Size, width: Size) -> List<List<Size>> {
  var found = List<List<Size>>(), unfinished: List<List<Size>> = [[]]
  while not unfinished.is_empty() {
    var larger = Set<List<Size>>()
    for parts in unfinished {
      match @prospect(room - parts.size, parts) {
        :no_bottleneck => found.push(parts)
        :needs_one_of(mends) => if larger.size < width {
          larger.extend(mends.map(part => (copy parts + [part]).sorted()))
        }
        :out_of_reach => {}
      }
    }

    unfinished = larger.keys()
    unfinished.truncate(width)
  }

  found
}

// The parts that would bring someone into `seats` who isn't in one of them already.
fn newcomers(needs: [Need], cast: [Size?], seats: [Size]) -> List<Size> {
  holders = seats.filter_map(seat => cast[seat])
  var parts = List<Size>()
  for seat in seats {
    for learner in needs[seat].learners {
      if not holders.has(learner.performer) { parts.push(learner.part) }
    }
  }

  parts
}

// Counts bottlenecks that have no mend in common, each of which takes a rehearsal of its own.
fn count_apart(mends: [List<Size>]) -> Int {
  var taken = Set<Size>(), count = 0
  for parts in mends {
    if parts.any(part => taken.has(part)) { continue }
    taken.extend(parts)
    count += 1
  }

  count
}
