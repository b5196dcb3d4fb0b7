// Compares the estimates with a plain model of the rules in README.md and NOTES.md. The model never
// splits the bank: it has a cell for each 100 m, and counts a cell's floods afresh each time.
import ./stretches { Stretch }
import ./survey { Survey }
import ./testing/samples { Notice, Period, Place, Side, Walk }
import ./testing/surveys { expect_near, part_at }

// Amounts are in bags on the whole cell, and rates in bags a day.
const ordinary_rate = 0.5 / 7.0
const trace_rate = 0.01 / 7.0

data Cell {
  stretch: Stretch,
  period_days: Int,
  flood_periods: Set<Int>,
  last_visit: Int? = none,  // As a period.
  first_cleared: Int? = none,
  measured_bags: F64 = 0.0,
  measured_days: F64 = 0.0,
  bags_since_cleared: F64 = 0.0,
  days_since_cleared: F64 = 0.0,
  unfinished_rates: List<F64> = [],  // What each crew since the last clearing has shown.
  left: F64 = 0.0,
  collected: F64 = 0.0,
  visits: Int = 0,
}

// The days' litter that has arrived since the last visit. A flood on that day came after it.
fn Cell.days(self, period: Int, floods_before: Int) -> F64 {
  last_visit = @last_visit else return 0.0
  floods = @flood_periods.count(each => last_visit <= each < floods_before)
  F64(@period_days * (period - last_visit) + 30 * floods)
}

fn own_rate(found: F64, days: F64) -> F64 {
  if days < 7.0 { (found + (7.0 - days) * ordinary_rate) / 7.0 } else { found / days }
}

fn Cell.rate(self, average: F64) -> F64 {
  usual = if @measured_days > 0.0 { own_rate(@measured_bags, @measured_days) } else { average }
  max(usual, @unfinished_rates.max() else usual)
}

data Model {
  cells: List<Cell> = [],
  measured_bags: F64 = 0.0,
  measured_days: F64 = 0.0,
  first_hauls: List<F64> = [],
}

fn Model.new(notices: [Notice], period_days: Int) -> Model {
  var model = Model {}
  for side in Side.all {
    for mark in 0..8 {
      stretch = Place { side, first: mark, last: mark }.stretch()
      floods = notices.filter(each => each.cause is :flooded and each.stretch().contains(stretch))
      fresh = floods.filter(flood => {
        day_before = samples.day(flood.first * period_days - 1)
        not floods.any(each => each.closure(period_days).is_in_force(day_before))
      })

      flood_periods = Set.of(fresh.map(each => Int(each.first)))
      model.cells.push(Cell { stretch, period_days, flood_periods })
    }
  }

  model
}

// This includes a made-up measurement of 20 bags on ten cells in 28 days.
fn Model.average_rate(self) -> F64 { (20.0 + @measured_bags) / (10.0 * 28.0 + @measured_days) }

fn Model.expected(self, cell: Cell, days: F64) -> F64 {
  if cell.last_visit is not none { return cell.left + cell.rate(@average_rate()) * days }
  bags_a_metre = (20.0 + @first_hauls.sum()) / (1000.0 + 100.0 * F64(@first_hauls.size))
  max(100.0 * bags_a_metre, @average_rate() * days)
}

// An unvisited cell has had as long as any other on the walk.
fn Cell.days_on_walk(self, walked: [Cell], period: Int) -> F64 {
  if @last_visit is not none { return @days(period, floods_before: period) }
  walked.map(each => each.days(period, floods_before: period)).max()
    else panic("this cell was walked")
}

fn Model.weight(self, cell: Cell, walked: [Cell], period: Int) -> F64 {
  days = cell.days_on_walk(walked, period)
  @expected(cell, days) + trace_rate * (days + 1.0)
}

fn Cell.surplus_weight(self, period: Int) -> F64 {
  last_visit = @last_visit else return 395.0
  F64(30 + @period_days * (period - last_visit))
}

fn Model.share(self, cell: Cell, walked: [Cell], walk: Walk) -> F64 {
  period = walk.period
  reported = F64(walk.hundredths) / 100.0
  surplus = reported - walked.sum(each => @expected(each, each.days_on_walk(walked, period)))
  if surplus <= 1e-9 * reported {
    whole = walked.sum(each => @weight(each, walked, period))
    return reported * @weight(cell, walked, period) / whole
  }

  @expected(cell, cell.days_on_walk(walked, period))
    + surplus * cell.surplus_weight(period) / walked.sum(each => each.surplus_weight(period))
}

fn Model.record(edit self, walk: Walk) {
  before = copy self
  walked = before.cells.filter(cell => walk.place.stretch().contains(cell.stretch))
  for edit cell in @cells {
    if not walk.place.stretch().contains(cell.stretch) { continue }
    days = cell.days_on_walk(walked, walk.period)
    taken = before.share(cell, walked, walk)
    cell.left = max(max(before.expected(cell, days) - taken, taken / 2.0), 1.0 / F64(walked.size))
    if cell.last_visit is none { @first_hauls.push(taken) }
    cell.last_visit = walk.period
    cell.collected += taken
    cell.visits += 1
    if cell.first_cleared is some(first) and first < walk.period {
      cell.bags_since_cleared += taken
      cell.days_since_cleared += days
    }

    all_days = cell.measured_days + cell.days_since_cleared
    if walk.outcome is :unfinished {
      all_bags = cell.measured_bags + cell.bags_since_cleared
      if all_days > 0.0 { cell.unfinished_rates.push(own_rate(all_bags, all_days)) }
      continue
    }

    if all_days > 0.0 {
      kept = (0.5).pow(cell.days_since_cleared / 180.0)
      cell.measured_bags = cell.measured_bags * kept + cell.bags_since_cleared
      cell.measured_days = cell.measured_days * kept + cell.days_since_cleared
      @measured_bags += cell.bags_since_cleared
      @measured_days += cell.days_since_cleared
    }

    cell = Cell {
      ..cell,
      first_cleared: cell.first_cleared else walk.period,
      bags_since_cleared: 0.0,
      days_since_cleared: 0.0,
      unfinished_rates: [],
      left: 0.0,
    }
  }
}

test "the estimates match a plain model, through floods and closures" (
  walks: List<Walk>,
  notices: List<Notice>,
  period: Period,
) {
  period_days = each(1, 3, 28)
  var model = Model.new(notices, period_days)
  for earlier in 0..=period {
    for walk in walks {
      if walk.period == earlier { model.record(walk) }
    }
  }

  book = samples.generated_book(walks, notices, period_days: period_days)
  survey = Survey.of(book, samples.start_of(period, period_days))
  for cell in model.cells {
    part = part_at(survey, cell.stretch)
    cells = part.metres() / 100.0
    waiting = model.expected(cell, cell.days(period, floods_before: period + 1)) * cells
    expect_near(survey.waiting(part), if cell.visits > 0 { waiting } else { none })
    rate = cell.rate(model.average_rate()) / 100.0
    expect_near(part.refill.learned_rate(), if cell.measured_days > 0.0 { rate } else { none })

    // Each share is rounded to a hundredth.
    expect (F64(part.collected) - cell.collected * cells).abs() <= 0.010001 * F64(cell.visits)
  }
}
