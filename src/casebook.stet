// Keeps the verdicts on blocks that have been judged. A search follows thousands of plans, and most
// of them leave most blocks with the same people as some earlier one did.
import parallel
import ./forecast { Forecast, Outlook, Risk }
import ./plans { Plan }
import ./verdicts { Case, Verdicts, are_playable, is_playable }

// It's emptied once it has verdicts on this many seats, which take about 100 MB.
const most_seats = 1_000_000

// How many plans are followed at once, before their verdicts are kept for the rest.
const batch_size = 32

pub type Casebook { pub readonly outlook: Outlook, verdicts: Verdicts = Map(), seats: Int = 0 }
  claim are_playable(@outlook.blocks, @verdicts)

pub fn Casebook.new(outlook: Outlook) -> Casebook { Casebook { outlook } }

// The same forecast as the outlook gives. It keeps nothing, so it can be called in parallel.
pub fn Casebook.consult(self, take plan: Plan) -> Forecast {
  claim result.plan == plan

  @outlook.follow_reusing(plan, @verdicts)
}

pub fn Casebook.follow(edit self, take plan: Plan) -> Forecast {
  claim result.plan == plan

  found = @consult(plan)
  @keep(found)
  found
}

pub fn Casebook.follow_all(edit self, plans: [Plan]) -> List<Forecast> {
  claim result.size == plans.size and every at, found in result { found.plan == plans[at] }

  var all = List<Forecast>()
  while all.size < plans.size {
    batch = parallel.map(plans[all.size..].first_items(batch_size), plan => @consult(plan))
    for found in batch { @keep(found) }
    all.append(batch)
  }

  all
}

// Forecasts are large, so this keeps only their ranks.
pub fn Casebook.ranks(edit self, plans: [Plan]) -> List<(Risk, Int)> {
  var ranks = List<(Risk, Int)>()
  for batch in plans.chunks(batch_size) { ranks.extend(@follow_all(batch).map(it => it.rank())) }
  ranks
}

fn Casebook.keep(edit self, found: Forecast) {
  proved require found.assessments.size <= @outlook.blocks.size
  proved require every index, it in found.assessments { is_playable(@outlook.blocks[index], it) }

  if @seats > most_seats {
    @verdicts.clear()
    @seats = 0
  }

  for index, verdict in found.assessments {
    case = Case(found.plan, index, verdict.choices)
    if not @verdicts.has(case) {
      @verdicts[case] = verdict
      @seats += verdict.choices.size
    }
  }
}

// A forecast that's kept with a casebook, so that plans like it are quick to follow.
pub type Baseline { casebook: Casebook, pub readonly forecast: Forecast }

pub fn Baseline.new(outlook: Outlook, take plan: Plan) -> Baseline {
  var casebook = Casebook(outlook)
  found = casebook.follow(plan)
  Baseline { casebook, forecast: found }
}

pub fn Baseline.follow(self, take plan: Plan) -> Forecast { @casebook.consult(plan) }

pub fn Baseline.adopt(edit self, take plan: Plan) { @forecast = @casebook.follow(plan) }
