import random
import ./advice
import ./clearance { Session }
import ./coverage
import ./plans { Place, Rehearsal }
import ./remedies
import ./worlds { World, crowded_call, sick_call, staggered_lines, world }

fn picks(park: World, limit: Size) -> List<Text> {
  best_plan(park.outlook(), limit).plan.rehearsals
    .map(it => park.company.part_title(it.part))
    .sorted()
}

fn daily(show: Str, start: Int, days: Int) -> List<Text> {
  List.filled_by(days, day => "{day},{start}:00,{start}:30,{show},,")
}

test "two rehearsals that only work together beat two that each protect a little" {
  park = world(
    [
      "A,Big,X,9", "B,Big,X,-1", "C,Big,Y,9", "D,Big,Y,-1", "E,One,Z,9", "F,One,Z,-1", "G,Two,Z,9",
      "H,Two,Z,-1",
    ],
    daily("Big", 10, 5) + daily("One", 11, 1) + daily("Two", 12, 2),
  )

  expect picks(park, 0).is_empty()
  expect picks(park, 1) == ["H as Z in Two"]
  expect picks(park, 2) == ["B as X in Big", "D as Y in Big"]
  expect picks(park, 3) == ["B as X in Big", "D as Y in Big", "H as Z in Two"]
  expect picks(park, 1_000_000).size == 4
}

test "a show that can't go on at all comes first" {
  park =
    world(["A,Big,X,9", "B,Big,X,-1", "C,Lost,X,-1"], daily("Big", 10, 5) + daily("Lost", 11, 1))
  expect picks(park, 1) == ["C as X in Lost"]
}

test "a rehearsal can protect one role by freeing its understudy from another" {
  park = world(["A,Show,X,9", "B,Show,X,9", "B,Show,Y,9", "C,Show,Y,-1"], daily("Show", 10, 1))
  expect picks(park, 3) == ["C as Y in Show"]
}

test "nobody is rehearsed whom a planned show will keep cleared" {
  parts: List<Text> = ["A,Show,X,2", "B,Show,X,9"]
  expect picks(world(parts, ["1,10:00,11:00,Show,X,A", "5,10:00,11:00,Show,X,A"]), 3).is_empty()
  expect picks(world(parts, ["3,10:00,11:00,Show,X,A"]), 3) == ["A as X in Show"]
}

test "a show that can't go on keeps nobody cleared" {
  park = world(["A,Show,X,2", "B,Show,Y,-1"], ["1,10:00,11:00,Show,X,A", "5,10:00,11:00,Show,X,A"])
  expect best_plan(park.outlook(), 0).assessments[1].cast == [none, none]
}

test "a long gap between shows can take two rehearsals of one part" {
  park = world(["A,Show,X,-1"], ["0,10:00,11:00,Show,,", "20,10:00,11:00,Show,,"])
  expect picks(park, 3) == ["A as X in Show", "A as X in Show"]
}

// The model has two shows of two roles each, and four people. Part 4 * role + person is numbered
// so.
type Standing = unlisted | lapsed | cleared
type Few = Int where 1 <= it <= 4
type Limit = Int where 0 <= it <= 3

fn can_cast(is_cleared: [Bool], show: Int, absent: Int) -> Bool {
  for a in 0..4 {
    for b in 0..4 {
      if a != b
          and a != absent
          and b != absent
          and is_cleared[8 * show + a]
          and is_cleared[8 * show + 4 + b] {
        return true
      }
    }
  }

  false
}

// The least (uncovered, not safe) that any `limit` rehearsals of the parts from `first` on can
// give.
fn least_risk(standings: [Standing], showings: [Few], limit: Int, first: Int = 0) -> (Int, Int) {
  is_cleared = standings.map(it => it == :cleared)
  var least = (0, 0)
  for show, count in showings {
    if not can_cast(is_cleared, show, -1) { least.0 += count }
    if [0, 1, 2, 3].any(absent => not can_cast(is_cleared, show, absent)) { least.1 += count }
  }

  for part in first..16 {
    if limit == 0 or standings[part] != :lapsed { continue }
    var after = copy standings
    after[part] = :cleared
    least = min(least, least_risk(after, showings, limit - 1, part + 1))
  }

  least
}

test "in a small park, no other choice of rehearsals protects more" (
  drawn: [Standing; 16],
  showings: [Few; 2],
  limit: Limit,
) {
  var standings = drawn, parts = List<Text>()
  for part in 0..16 {
    // Every role needs a part.
    if part % 5 == 0 and standings[part] == :unlisted { standings[part] = :lapsed }
    last = if standings[part] == :cleared { 9 } else { -1 }
    if standings[part] != :unlisted { parts.push("P{part % 4},S{part / 8},R{part / 4},{last}") }
  }

  park = world(parts, daily("S0", 10, showings[0]) + daily("S1", 11, showings[1]))
  found = best_plan(park.outlook(), limit)
  expect found.plan.rehearsals.size <= limit
  expect (found.risk.uncovered, found.risk.not_safe) == least_risk(standings, showings, limit)
}

fn swap_advice(park: World) -> List<Text> {
  best = best_plan(park.outlook(), 3)
  expect best.plan.rehearsals.is_empty()
  advice.swaps(park.outlook(), best)
}

test "an understudy who's about to lapse is put on, and needs no rehearsal" {
  park = world(["A,Show,X,9", "B,Show,X,2"], ["1,10:00,11:00,Show,X,A", "5,10:00,11:00,Show,X,A"])
  expect swap_advice(park) == ["1970-01-02 10:00 B as X in Show instead of A, to keep B cleared"]
}

test "an understudy who has lapsed is rehearsed, and never put on" {
  park = world(["A,Show,X,9", "B,Show,X,0"], ["1,10:00,11:00,Show,X,A", "5,10:00,11:00,Show,X,A"])
  expect picks(park, 3) == ["B as X in Show"]
  expect best_plan(park.outlook(), each(0, 3)).plan.swaps.is_empty()
}

test "a swap doesn't cost the regular their own clearance" {
  park = world(["A,Show,X,2", "B,Show,X,2"], ["1,10:00,11:00,Show,X,A", "5,10:00,11:00,Show,X,A"])
  expect picks(park, 3) == ["B as X in Show"]
  expect best_plan(park.outlook(), 3).plan.swaps.is_empty()
}

test "two people can trade roles" {
  park = world(
    ["A,Show,X,9", "A,Show,Y,9", "B,Show,X,2", "B,Show,Y,9", "C,Show,Y,9"],
    ["1,10:00,11:00,Show,X,A", "1,10:00,11:00,Show,Y,B", "5,10:00,11:00,Show,,"],
  )

  expect swap_advice(park) == [
    "1970-01-02 10:00 B as X in Show instead of A, to keep B cleared",
    "1970-01-02 10:00 A as Y in Show instead of B, who is needed elsewhere",
  ]
}

test "someone who's planned for two shows at once is replaced in one" {
  park = world(
    ["A,One,X,9", "B,One,X,9", "A,Two,Y,9"],
    ["1,10:00,11:00,One,X,A", "1,10:30,11:30,Two,Y,A"],
  )

  expect swap_advice(park)
    == ["1970-01-02 10:00 B as X in One instead of A, who is needed elsewhere"]
}

test "where it makes no other difference, the person who's planned is rehearsed" {
  park = world(["A,Show,X,-1", "B,Show,X,-1"], ["1,10:00,11:00,Show,X,B"])
  expect picks(park, 1) == ["B as X in Show"]
}

type Person = Int where 0 <= it <= 3
type Day = Int where 0 <= it <= 15
data DrawnShowing { day: Day, start: Few, is_second_show: Bool, lead: Person }

fn check_plan(last_days: [Day], drawn: [DrawnShowing], limit: Limit) {
  parts = List.filled_by(16, part => "P{part % 4},S{part / 8},R{part / 4},{last_days[part] - 6}")
  var rows = Map<(Int, Int, Int), Text>()
  for it in drawn {
    show = if it.is_second_show { 1 } else { 0 }
    rows[(it.day, it.start, show)] =
      "{it.day},{it.start}:00,{it.start + 1}:30,S{show},R{2 * show},P{it.lead}"
  }

  park = world(parts, rows.values())
  outlook = park.outlook()
  best = best_plan(outlook, limit)
  idle = outlook.follow(Plan {})
  expect best.plan.rehearsals.size <= limit
  expect (best.risk.uncovered, best.risk.not_safe) <= (idle.risk.uncovered, idle.risk.not_safe)

  // A lost show may be left with more open roles, but only for the good of the others.
  expect best.risk <= idle.risk or protects_more(outlook, best, idle)
  expect not advice.rehearsals(outlook, best).any(line => line.ends_with("helps 0 shows"))
  expect advice.swaps(outlook, best).size >= best.plan.swaps.size
}

test "with overlaps and planned casts, a plan does no harm and each rehearsal helps" (
  last_days: [Day; 16],
  drawn: [DrawnShowing; 6],
  limit: Limit,
) {
  check_plan(last_days, drawn, limit)
}

test "a rehearsal is dropped if putting off another makes it needless" {
  drawn = [
    DrawnShowing { day: 1, start: 1, is_second_show: true, lead: 2 },
    DrawnShowing { day: 11, start: 1, is_second_show: true, lead: 0 },
    DrawnShowing { day: 0, start: 1, is_second_show: false, lead: 0 },
    DrawnShowing { day: 0, start: 1, is_second_show: true, lead: 0 },
  ]

  check_plan([6, 0, 0, 0, 0, 6, 0, 0, 0, 0, 6, 0, 0, 7, 0, 6], drawn, 2)
}

// Lost needs E twice. B and D have its other roles, and understudy Gala until day `last`.
fn beside_a_lost_show(last: Int, days: [Int]) -> World {
  world(
    [
      "B,Gala,X,{last}",
      "A,Gala,X,9",
      "D,Gala,Y,{last}",
      "C,Gala,Y,9",
      "B,Lost,V,9",
      "D,Lost,W,9",
      "E,Lost,Y,9",
      "E,Lost,Z,9",
    ],
    days.map(day => "{day},10:00,11:00,Gala,,") + days.map(day => "{day},10:00,11:00,Lost,,"),
  )
}

test "a lost show doesn't keep its people from rehearsing as another's spares" {
  expect picks(beside_a_lost_show(-1, [1]), 3) == ["B as X in Gala", "D as Y in Gala"]
}

test "a lost show doesn't keep its people from being put on as another's spares" {
  expect swap_advice(beside_a_lost_show(2, [1, 5])) == [
    "1970-01-02 10:00 B as X in Gala, to keep B cleared",
    "1970-01-02 10:00 D as Y in Gala, to keep D cleared",
  ]
}

test "nobody is put on just to leave someone free for a lost show" {
  park = world(
    ["C,Gala,X,2", "B,Gala,X,9", "A,Gala,X,9", "B,Lost,Y,9", "B,Lost,Z,9"],
    ["1,10:00,11:00,Gala,X,A", "5,10:00,11:00,Gala,,", "5,10:00,11:00,Lost,,"],
  )

  expect swap_advice(park).is_empty()
}

test "two rehearsals can save a show with people whom its neighbor can spare" {
  park = world(
    ["A,Gala,X,9", "B,Gala,X,9", "C,Gala,Y,9", "D,Gala,Y,9", "A,Lost,V,-1", "C,Lost,W,-1"],
    ["1,10:00,11:00,Gala,,", "1,10:00,11:00,Lost,,"],
  )

  expect picks(park, 1).is_empty()
  expect picks(park, 2) == ["A as V in Lost", "C as W in Lost"]
}

// The last day on which someone is cleared: before both days of shows, between them, or after both.
table Clearing | last_day: Int {
  lapsed       | -1
  lapsing      | 2
  lasting      | 9
}

data DrawnRole { clearings: [Clearing; 3], planned: Person, is_needed_in_lost: [Bool; 3] }

// Gala's roles have three people each. Lost wants some of them too, but can never be cast.
fn gala_park(roles: [DrawnRole], schedules_lost: Bool) -> World {
  var parts: List<Text> = ["E,Lost,Y,9", "E,Lost,Z,9"], rows = List<Text>()
  for number, role in roles {
    for person, clearing in role.clearings {
      parts.push("P{number}{person},Gala,R{number},{clearing.last_day}")
      if role.is_needed_in_lost[person] { parts.push("P{number}{person},Lost,R{person},9") }
    }

    planned = if role.planned < 3 { "P{number}{role.planned}" } else { "" }
    for day in [1, 5] {
      rows.push("{day},10:00,11:00,Gala,R{number},{planned}")
      if schedules_lost { rows.push("{day},10:30,11:00,Lost,,") }
    }
  }

  world(parts, rows)
}

// How many of Gala's showings are lost or not safe, and how many fragile roles the others have.
fn gala_risk(park: World, best: Forecast) -> (Int, Int, Int) {
  roles = park.blocks[0].showings[0].end_seat
  covered = best.assessments.filter(found => found.covers[0] != :uncovered)
  (
    best.assessments.size - covered.size,
    best.assessments.count(found => found.covers[0] != :safe),
    covered.sum(found => found.is_fragile[..roles].count(it => it)),
  )
}

test "beside a show that can't be saved, another is as well protected, and each swap is for it" (
  roles: [DrawnRole; 2],
  limit: Limit,
) {
  alone = gala_park(roles, schedules_lost: false)
  park = gala_park(roles, schedules_lost: true)
  best = best_plan(park.outlook(), limit)
  outlook = alone.outlook()
  var casebook = Casebook(outlook)
  swapped = with_swaps(edit casebook, outlook.follow(Plan {}))
  rehearsed = with_rehearsals(edit casebook, swapped, limit)
  expect gala_risk(park, best) <= gala_risk(alone, rehearsed)

  // Where sets of rehearsals tie, it's luck whether the chosen one makes a further swap possible.
  if limit == 0 or not roles.any(role => role.clearings.has(:lapsing)) {
    expect gala_risk(park, best) == gala_risk(alone, best_plan(outlook, limit))
  }

  for swap in best.plan.swaps {
    expect gala_risk(park, park.outlook().follow(best.plan.less_swap(swap))) > gala_risk(park, best)
  }
}

test "a rehearsal isn't put off to leave someone free for a lost show" {
  park = world(
    ["B,Gala,X,-1", "A,Gala,X,9", "C,Gala,Y,9", "B,Lost,Y,9", "B,Lost,Z,9"],
    daily("Gala", 10, 2) + daily("Lost", 10, 2),
  )

  expect advice.rehearsals(park.outlook(), best_plan(park.outlook(), 3))
    == ["By 1970-01-01 10:00, B as X in Gala: helps 2 shows"]
}

test "someone is kept cleared in a showing that goes on, and not in a lost one that day" {
  park = world(
    ["A,Show,X,9", "B,Show,X,2", "C,Show,Y,9", "C,Other,Z,9"],
    [
      "1,10:00,11:00,Show,X,A", "1,10:00,11:00,Other,Z,C", "1,14:00,15:00,Show,X,A",
      "5,10:00,11:00,Show,X,A",
    ],
  )

  expect swap_advice(park) == ["1970-01-02 14:00 B as X in Show instead of A, to keep B cleared"]
}

test "a swap doesn't change which of two shows goes on" {
  park = world(
    ["B,One,X,2", "B,Two,Y,9"],
    ["1,10:00,11:00,One,,", "1,10:00,11:00,Two,Y,B", "5,10:00,11:00,One,,"],
  )

  expect best_plan(park.outlook(), 0).assessments[0].covers == [:uncovered, :fragile]
}

test "a lost show gives up someone so that a role in a fragile one keeps its spare" {
  park = world(
    ["A,Gala,X,9", "B,Gala,X,2", "C,Gala,Y,9", "B,Lost,Y,9", "B,Lost,Z,9"],
    ["1,10:00,11:00,Gala,X,A", "1,10:00,11:00,Lost,Y,B", "5,10:00,11:00,Gala,X,A"],
  )

  expect swap_advice(park) == ["1970-01-02 10:00 B as X in Gala instead of A, to keep B cleared"]
}

test "a lost show doesn't make a rehearsal come too early to help" {
  // If D were rehearsed for day 0, C wouldn't go on then, and would have lapsed by day 4.
  park = world(
    [
      "A,Gala,X,9", "B,Gala,X,9", "C,Gala,Y,3", "D,Gala,Y,-1", "E,Gala,Y,9", "F,Lost,Y,9",
      "F,Lost,Z,9",
    ],
    [
      "0,10:00,11:00,Gala,Y,D", "0,10:00,11:00,Lost,,", "4,10:00,11:00,Gala,Y,D",
      "7,10:00,11:00,Gala,Y,D",
    ],
    away: "D,1970-01-05,\nC,1970-01-08,",
  )

  expect advice.rehearsals(park.outlook(), best_plan(park.outlook(), 3))
    == ["By 1970-01-08 10:00, D as Y in Gala: helps 1 show"]
}

// How many shows the next update would call not covered, and not safe, once some parts have been
// rehearsed today.
fn exposure_after(park: World, parts: [Size]) -> (Int, Int) {
  var clearances = copy park.clearances
  for part in parts {
    clearances[part].record(Session {
      day: 0,
      activity: :rehearsal(:all_in_effect),
      is_completed: true,
    })
  }

  review = coverage.review(park.company, clearances, park.blocks)
  lost = coverage.count(review, :uncovered)
  (lost, lost + coverage.count(review, :fragile))
}

// The least that any `limit` more rehearsals can leave, of the parts from `first` on.
fn least_exposure(park: World, limit: Int, parts: [Size] = [], first: Size = 0) -> (Int, Int) {
  var least = exposure_after(park, parts)
  for part in first..park.clearances.size {
    if limit == 0 or park.clearances[part].is_cleared(0) { continue }
    least = min(least, least_exposure(park, limit - 1, copy parts + [part], part + 1))
  }

  least
}

fn expect_all_needed(park: World, best: Forecast, limit: Limit) {
  expect best.plan.rehearsals.size <= limit
  for rehearsal in best.plan.rehearsals {
    expect is_better(
      park.outlook(),
      best,
      park.outlook().follow(best.plan.less_rehearsal(rehearsal)),
    )
  }
}

test "with three shows on at once, no other rehearsals leave fewer lost, or else more safe" (
  seed: Int,
  limit: Limit,
) {
  park = sick_call(seed, most_roles: each(2, 4))
  best = best_plan(park.outlook(), limit)
  promised = (best.risk.uncovered, best.risk.not_safe)
  expect promised == least_exposure(park, limit)
  expect promised == exposure_after(park, best.plan.rehearsals.map(it => it.part))
  expect_all_needed(park, best, limit)
}

test "nor do they with one, two or three shows, amid a crowd of lapsed understudies" (seed: Int) {
  park = crowded_call(seed, shows: each(1, 2, 3))
  limit = each(2, 3)
  best = best_plan(park.outlook(), limit)
  expect (best.risk.uncovered, best.risk.not_safe) == least_exposure(park, limit)
  expect_all_needed(park, best, limit)
}

// The least that any `limit` more rehearsals can leave, of any part on any day that they're in.
fn least_on_any_days(park: World, limit: Int, plan: Plan = Plan {}, first: Size = 0) -> (Int, Int) {
  outlook = park.outlook()
  risk = outlook.follow(plan).risk
  var least = (risk.uncovered, risk.not_safe)
  for number in first..park.clearances.size * park.blocks.size {
    (part, day) = (number / park.blocks.size, number % park.blocks.size)
    if limit == 0 or park.clearances[part].is_cleared(day) { continue }
    seat = park.blocks[day].seats.find_where(it => it.role == park.company.parts[part].role)
      else panic("every show is on each day")
    rehearsals = copy plan.rehearsals + [Rehearsal { part, before: Place { block: day, seat } }]
    least = min(least, least_on_any_days(park, limit - 1, Plan { rehearsals }, number + 1))
  }

  least
}

test "nor do they if those shows are on for several days, while clearances run out" (
  seed: Int,
  limit: Limit,
) {
  park = sick_call(seed, most_roles: 2, days: 3, last_days: [-1, -1, 0, 1, 9])
  best = best_plan(park.outlook(), limit)
  promised = (best.risk.uncovered, best.risk.not_safe)
  least = least_on_any_days(park, limit)

  // A swap may do what no rehearsal can.
  expect if best.plan.swaps.is_empty() { promised == least } else { promised <= least }
  expect_all_needed(park, best, limit)
}

test "remedies alone do as well as every choice, if no clearance runs out" (
  seed: Int,
  limit: Limit,
) {
  park = sick_call(seed, most_roles: 4, days: each(1, 7))
  var casebook = Casebook(park.outlook())
  found = remedies.combine(edit casebook, park.outlook().follow(Plan {}), limit)
  expect found.plan.rehearsals.size <= limit

  // Over several days, it may do better still by holding a rehearsal later.
  promised = (found.risk.uncovered, found.risk.not_safe)
  least = least_exposure(park, limit)
  expect if park.blocks.size == 1 { promised == least } else { promised <= least }
}

// S0 has nobody. The lead of each other show has lapsed in the one before it, and Last in the last.
// Behind them, a day of other shows overlap in a chain, and each has a lapsed understudy.
fn relay(length: Int) -> World {
  var parts: List<Text> = ["Last,S{length - 1},Lead,-1"], rows: List<Text> = ["1,9:00,10:00,S0,,"]
  for show in 1..length {
    parts.extend(["P{show},S{show - 1},Lead,-1", "P{show},S{show},Lead,9"])
    rows.push("1,9:00,10:00,S{show},Lead,P{show}")
  }

  for hour in 9..20 {
    parts.extend(["Lead {hour},Other {hour},Lead,9", "Spare {hour},Other {hour},Lead,-1"])
    for day in 0..7 { rows.push("{day},{hour}:00,{hour + 1}:30,Other {hour},,") }
  }

  world(parts, rows)
}

test "in a busy park too, rehearsals in several shows save one, if there's time for them all" {
  length = each(2, 3, 5)
  park = relay(length)
  expect best_plan(park.outlook(), length).risk.uncovered == 0
  expect best_plan(park.outlook(), length - 1).risk.uncovered == 1

  // One that's left over goes to the show that's on most.
  best = best_plan(park.outlook(), length + 1)
  expect best.risk.uncovered == 0 and coverage.count(best.assessments, :safe) == 7
}

test "a rehearsal waits a day if that lets the understudy go on and stay cleared" {
  park = world(
    ["A,One,X,9", "B,One,X,9", "C,Two,Y,-1", "D,Two,Y,0"],
    daily("One", 10, 3) + List.filled_by(3, day => "{day},10:00,11:00,Two,Y,C"),
  )

  var casebook = Casebook(park.outlook())
  found = remedies.combine(edit casebook, park.outlook().follow(Plan {}), 1)
  expect advice.rehearsals(park.outlook(), found)
    == ["By 1970-01-02 10:00, C as Y in Two: helps 2 shows"]
}

test "a rehearsal that's left after saving a show gives a role a spare" {
  var parts: List<Text> = [
    "A,Cove,Captain,-1", "A,Gala,Queen,9", "B,Gala,Queen,-1", "C,Gala,Jester,9", "D,Gala,Jester,-1",
  ]

  // Gala's extras make too many choices to try.
  for extra in 0..100 {
    parts.push("E{extra},Gala,Extra,{if extra < 2 { 9 } else { -1 }}")
  }

  park = world(parts, ["1,10:00,11:00,Cove,,", "1,10:00,11:00,Gala,,"])
  expect picks(park, 3) == ["A as Captain in Cove", "B as Queen in Gala", "D as Jester in Gala"]
}

test "a show that overlaps no other is saved too, however many rehearsals would only give a spare" {
  // Only A can take over as Captain, only B can free A, and only C can free B.
  var parts: List<Text> = ["Regular,Cove,Extra,9"]
  for swing in 0..8 { parts.push("Swing {swing},Cove,Extra,-1") }
  parts.extend([
    "A,Cove,Captain,-1", "A,Cove,Mate,9", "B,Cove,Mate,-1", "B,Cove,Cook,9", "C,Cove,Cook,-1",
  ])

  expect picks(world(parts, daily("Cove", 10, each(1, 7))), 3)
    == ["A as Captain in Cove", "B as Mate in Cove", "C as Cook in Cove"]
}

test "a rehearsal after midnight doesn't cost anyone the show before it" {
  // A's last day is day 0, and Parade links that night's show to the next.
  park = world(
    ["A,Cove,Captain,0", "B,Parade,Drummer,9"],
    ["0,23:00,23:45,Cove,,", "0,23:30,00:30,Parade,,", "1,00:15,01:00,Cove,,"],
  )

  best = best_plan(park.outlook(), 3)
  expect advice.rehearsals(park.outlook(), best)
    == ["By 1970-01-02 00:15, A as Captain in Cove: helps 1 show"]
  expect best.risk.uncovered == 0
}

test "no rehearsal is spent on a show that has already begun" {
  parts: List<Text> = ["A,Cove,Captain,-1", "B,Gala,Queen,-1"]
  rows: List<Text> = ["0,10:00,14:00,Cove,Captain,A", "0,18:00,19:00,Gala,Queen,B"]
  expect picks(world(parts, rows, hour: 10), 1) == ["A as Captain in Cove"]
  expect picks(world(parts, rows, hour: 12), each(1, 3)) == ["B as Queen in Gala"]
}

test "a rehearsal is due before the next show, though one that's linked to it has begun" {
  park = world(
    ["A,Cove,Captain,-1", "B,Parade,Drummer,9"],
    ["0,10:00,13:00,Cove,,", "0,12:00,16:00,Parade,,", "0,15:00,16:00,Cove,,"],
    hour: 11,
  )

  expect advice.rehearsals(park.outlook(), best_plan(park.outlook(), 3))
    == ["By 1970-01-01 15:00, A as Captain in Cove: helps 1 show"]
}

test "nobody is kept cleared by a show that has already begun" {
  park = world(
    ["A,Show,X,9", "B,Show,X,2"],
    ["0,10:00,13:00,Show,X,A", "0,15:00,16:00,Show,X,A", "5,10:00,11:00,Show,X,A"],
    hour: 11,
  )

  expect swap_advice(park) == ["1970-01-01 15:00 B as X in Show instead of A, to keep B cleared"]
}

test "a show that no rehearsal could save has no say in which of two others is saved" {
  parts: List<Text> = ["A,Gala,X,-1", "B,Parade,X,-1", "A,Lost,Y,9", "A,Lost,Z,9"]
  rows = daily("Gala", 10, 1) + daily("Parade", 10, 1) + daily("Lost", 10, each(0, 1))
  expect picks(world(parts, rows), 1) == ["A as X in Gala"]
}

fn shows_left_lost(park: World, limit: Size) -> List<Text> {
  advice.lost_showings(park.outlook(), best_plan(park.outlook(), limit))
}

test "a plan loses the same shows with or without one that's beyond saving" (
  seed: Int,
  limit: Limit,
) {
  var rng = random.new(seed)
  (drawn, rows) = staggered_lines(edit rng, shows: 4, most_roles: 2, last_days: [-1, 9])
  parts = drawn + ["P0,Lost,X,9", "P1,Lost,Y,9", "P1,Lost,Z,9"]
  with_it = shows_left_lost(world(parts, copy rows + ["0,1:00,5:00,Lost,X,P0"]), limit)
  expect with_it.filter(line => not line.contains("Lost"))
    == shows_left_lost(world(parts, rows), limit)
}

test "a plan of calls loses the same shows with or without one that's beyond saving" (
  seed: Int,
  limit: Limit,
) {
  var rng = random.new(seed)
  (drawn, today) = staggered_lines(edit rng, shows: 4, most_roles: 2, last_days: [-1, 9])
  parts = drawn + ["P0,Lost,X,9", "P1,Lost,Y,9", "P1,Lost,Z,9"]
  rows = today.map(row => "1{row[1..]}")
  slots = List.filled_by(3, at => "0,{at + 8}:00,{at + 10}:00,S{rng.below(4)},,")
  with_it = world(parts, copy rows + ["1,1:00,5:00,Lost,X,P0"]).with_slots(slots)
  without = world(parts, rows).with_slots(slots)
  others_lost = shows_left_lost(with_it, limit).filter(line => not line.contains("Lost"))
  expect others_lost.size == shows_left_lost(without, limit).size

  // That everyone who's called is needed comes first, and may change which shows those are.
  fair = with_it.outlook().follow(best_plan(without.outlook(), limit).plan)
  var casebook = Casebook(with_it.outlook())
  if without_needless(edit casebook, fair).plan == fair.plan {
    expect others_lost == shows_left_lost(without, limit)
  }
}
