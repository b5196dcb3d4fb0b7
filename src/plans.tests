import ./testing/gate_model { Ways }
import ./testing/samples { Crew, Period, Notice, Notices, ShortReach, Side, Sizes, Walk }
import ./testing/samples { day, finished, flood, north, north_book }
import ./testing/scenes { Scene }
import ./bags
import ./logbook { Bank }
import ./stretches { Span }

fn plan_for(book: Logbook, on: Int, take sizes: List<Volunteers>) -> Plan {
  plan(book, day(on), Crews { sizes, bags_each: 3.0, reach: 1500 })
}

fn Plan.stretch_for(self, crew: Int) -> Stretch? {
  @outings.first_where(outing => outing.crew == crew)?.route.stretch
}

// On day 14, the three kilometres have 10, 40 and 20 bags waiting.
fn three_kilometres() -> Logbook {
  north_book(3000, [
    finished(0, north(0, 3000), 90),
    finished(7, north(0, 1000), 10),
    finished(7, north(1000, 2000), 40),
    finished(7, north(2000, 3000), 20),
  ])
}

test "the largest crew gets the thickest litter, and the next gets what's left" {
  planned = plan_for(three_kilometres(), 14, [2, 10])
  expect planned.stretch_for(1) == north(1000, 1750)
  expect planned.stretch_for(0) == north(1750, 1900)
}

test "nobody is sent to bank that has just been cleared" {
  expect plan_for(three_kilometres(), 7, [5]).outings.is_empty()
}

test "a flood keeps crews away from its first day to its last" {
  var book = three_kilometres()
  book.closures = [flood(14, 15, north(1000, 2000))]
  on = each(13..=16)
  stretch = plan_for(book, on, [2]).stretch_for(0) else panic("there's litter to collect")
  expect stretch.overlaps(north(1000, 2000)) == (on == 13 or on == 16)
}

// The first kilometre is busy, the second was found clean on day 7, and the third is unvisited.
fn busy_quiet_and_unvisited(last_busy_day: Int) -> Logbook {
  north_book(3000, [
    finished(0, north(0, 2000), 40),
    finished(7, north(1000, 2000), 0),
    finished(last_busy_day, north(0, 1000), 900),
  ])
}

test "one crew in three goes on a check, and it's among the smallest" {
  planned = plan_for(busy_quiet_and_unvisited(20), 40, [4, 2, 9, 3, 5, 6])
  checks = planned.outings.filter(outing => outing.goal is :check)
  expect checks.map(outing => outing.crew) == [3, 1]
  expect checks.all(outing => north(2000, 3000).contains(outing.route.stretch))
  expect planned.spare_check is none
}

test "a lone crew goes on a check every third time" {
  expect plan_for(busy_quiet_and_unvisited(7), 40, [4]).outings[0].goal is :check
  planned = plan_for(busy_quiet_and_unvisited(20), 40, [4])
  expect planned.outings[0].goal is :collect
  expect planned.spare_check?.stretch == north(2000, 2600)
}

test "a place that was found clean is checked again after 90 days" {
  var book = busy_quiet_and_unvisited(20)
  book.banks[0].length = 2000
  on = each(96, 97)
  stretch = plan_for(book, on, [4, 2]).stretch_for(1) else panic("there's litter to collect")
  expect stretch.contains(north(1000, 2000)) == (on == 97)
}

test "unvisited bank is checked before bank that's been seen since the first cleanup" {
  book = north_book(3000, [finished(0, north(0, 1500), 0), finished(7, north(0, 1500), 0)])
  expect plan_for(book, 7 + 364, [4]).stretch_for(0) == north(1500, 3000)
  expect plan_for(book, 7 + 366, [4]).stretch_for(0) == north(1500, 3000)
}

test "a check that can fill its crew on the way does" {
  // On day 107 it's all overdue, and only the second half has litter, at 100 bags a kilometre.
  book = north_book(6000, [
    finished(0, north(0, 6000), 0),
    finished(7, north(0, 3000), 0),
    finished(7, north(3000, 6000), 21),
  ])

  expect plan_for(book, 107, [4]).stretch_for(0) == north(1620, 3120)
}

// Makes unvisited bank be expected to hold just as much a metre as the book's first cleanup found.
// It adds a bank whose one visit, along with the made-up one that the average begins with, comes to
// a whole number of copies of that cleanup. A flood keeps the crews off it.
fn trusting_first_visit(take book: Logbook) -> Logbook {
  made_up_metres = 1000
  made_up_hundredths = 2000

  // Even a metre, or a hundredth of a bag, then comes to more than the made-up one.
  copies = 10_000

  first = copy book.cleanups[0]
  far = Bank { name: "far", length: first.stretch.span.length() * copies - made_up_metres }
  haul = bags.Hundredths.units(first.bags.units * copies - made_up_hundredths)
  book.cleanups.push(finished(0, far.whole(), haul))
  book.closures.push(flood(0, 999, far.whole()))
  book.banks.push(far)
  book
}

test "a crew with little to collect only goes on a check if that promises more" {
  // Two bags are waiting, and the unvisited half is expected to have what the first visit found.
  first_haul: bags.Bags = each(1, 3)
  book = trusting_first_visit(north_book(800, [finished(0, north(0, 400), first_haul)]))
  planned = plan(book, day(7), Crews { sizes: [4], bags_each: 3.0, reach: 400 })
  expect (planned.outings[0].goal is :check) == (first_haul == 3)
}

test "a crew that would come back exactly a third full still collects" {
  // An unfinished cleanup that took nothing leaves one bag.
  book = north_book(1000, [finished(0, north(0, 49), 1), samples.unfinished(0, north(0, 49), 0)])
  expect plan_for(book, 0, [1]).stretch_for(0) == north(0, 49)
}

test "with nothing known, every crew goes somewhere new" {
  planned = plan_for(north_book(3000, []), 0, [4, 2])
  expect planned.outings.map(outing => outing.route.stretch) == [north(0, 600), north(600, 900)]
}

type OtherCrews = Int where 0 <= it <= 5

test "if any open bank is overdue, a plan includes some" (
  walks: List<Walk>,
  notices: Notices,
  period: Period,
  first: Crew,
  others: OtherCrews,
) {
  book = samples.generated_book(walks, notices)
  survey = Survey.of(book, samples.start_of(period))
  overdue = survey.parts.filter(part => {
    is_closed =
      notices.any(each => each.is_in_force(period) and each.stretch().overlaps(part.stretch))
    not is_closed and (part.condition.last_visit() else day(-999)) <= day(period * 28 - 90)
  })

  planned = plan(book, survey.date, Crews {
    sizes: List.filled(1 + others, first),
    bags_each: 3.0,
    reach: 250,
  })

  var recommended = planned.outings.map(outing => outing.route.stretch)
  if others == 0 and planned.spare_check is some(spare) { recommended.push(spare.stretch) }
  is_included = overdue.any(part => recommended.any(stretch => stretch.overlaps(part.stretch)))
  expect is_included == not overdue.is_empty()
}

test "outings are open, apart, on the bank and within reach" (
  walks: List<Walk>,
  notices: List<Notice>,
  period: Period,
  sizes: [Crew; 4],
) {
  book = samples.generated_book(walks, notices)
  crews = Crews { sizes: sizes.map(size => size), bags_each: 3.0, reach: 250 }
  planned = plan(book, samples.start_of(period), crews)
  var walked = Set<(Text, Int)>()
  var recommended = planned.outings.map(outing => outing.route.stretch)
  if planned.spare_check is some(spare) { recommended.push(spare.stretch) }
  for stretch in recommended {
    expect stretch.span.to <= 8 * samples.step and stretch.span.length() <= 250
    for metre in stretch.span.from..stretch.span.to { expect walked.add((stretch.bank, metre)) }
  }

  for notice in notices {
    if not notice.is_in_force(period) { continue }
    span = notice.place.stretch().span
    expect not walked.any(((bank, metre)) => {
      bank == notice.place.side.name and (notice.is_whole_bank or span.from <= metre < span.to)
    })
  }
}

type Hundredths = Int where 1 <= it <= 500

// A generated request for a plan.
data Trial {
  scene: Scene,
  period: Period,
  is_a_year_on: Bool,  // Then some bank has been unseen for more than 365 days, and some for fewer.
  sizes: Sizes,
  hundredths_each: Hundredths,
  reach: ShortReach,
  carry: ShortReach,
}

fn Trial.plan_period(self) -> Int {
  if @is_a_year_on { @period + 12 } else { @period }
}

fn Trial.survey(self) -> Survey { @scene.survey(@plan_period()) }
fn Trial.bags_for(self, size: Int) -> F64 { F64(size * @hundredths_each) / 100.0 }

fn Trial.plan(self) -> Plan {
  crews = Crews {
    sizes: @sizes.map(size => size),
    bags_each: @bags_for(1),
    reach: @reach,
    carry: @carry,
  }

  plan(@scene.book(), samples.start_of(@plan_period()), crews)
}

data Metre { bags: F64, is_visited: Bool, days_unseen: Int }

fn Metre.is_overdue(self) -> Bool { @days_unseen >= 90 }

fn Trial.metres_of(self, stretch: Stretch) -> List<Metre> {
  survey = @survey()
  days_of_records =
    @scene.cleanups().map(each => time.days_between(each.date, survey.date)).max() else 0
  var metres = List<Metre>()
  for part in survey.parts {
    if not part.stretch.overlaps(stretch) { continue }
    count =
      min(part.stretch.span.to, stretch.span.to) - max(part.stretch.span.from, stretch.span.from)
    metres.grow_by(count, Metre {
      bags: part.density(survey.date, survey.averages),
      is_visited: part.condition is not :unknown,
      days_unseen: part.condition.last_visit().map(seen => time.days_between(seen, survey.date))
        else max(365, days_of_records),
    })
  }

  metres
}

// Whichever end the crew stops at, it wasn't full before that last metre.
fn expect_to_fit(metres: [Metre], bags: F64) {
  expect min(metres[1..].sum(each => each.bags), metres[..metres.size - 1].sum(each => each.bags))
    < bags
}

test "each outing fits its own crew's bags, and is tallied truly" (generated: Trial) {
  trial = Trial { ..generated, scene: generated.scene.each_form() }
  planned = trial.plan()
  for outing in planned.outings {
    metres = trial.metres_of(outing.route.stretch)
    expect_to_fit(metres, trial.bags_for(trial.sizes[outing.crew]))
    tally = outing.route.tally
    expect tally.metres == metres.size and metres.size == outing.route.stretch.span.length()
    expect tally.unvisited_metres == metres.count(each => not each.is_visited)
    expect (tally.load - metres.sum(each => each.bags)).abs() < 1e-6
    expect (tally.bags - metres.filter(each => each.is_visited).sum(each => each.bags)).abs() < 1e-6
    expect planned.outings.count(each => each.crew == outing.crew) == 1
  }

  if planned.spare_check is some(spare) {
    for size in trial.sizes {
      expect_to_fit(trial.metres_of(spare.stretch), trial.bags_for(size))
    }
  }
}

test "a crew that's exactly full at the end of a part stops there" {
  book = north_book(800, [samples.unfinished(0, north(0, 100), 0.23)])
  flooded = Logbook { ..book, closures: [flood(0, 0, north(300, 800))] }
  crews = Crews { sizes: [2], bags_each: 0.23, reach: 201 }
  expect plan(trusting_first_visit(flooded), day(28), crews).spare_check?.stretch == north(100, 300)
}

test "a walk on unvisited bank is sized by what first visits found" {
  // With the starting guess, that's 50 bags on 1,500 m. The second visit plays no part.
  book = north_book(3000, [finished(0, north(0, 500), 30), finished(7, north(0, 500), 1)])
  expect plan_for(book, 7, [4]).stretch_for(0) == north(500, 860)
}

// Each metre of the generated banks, or none if it's closed, has no way in or is given to a crew.
data FreeBank { ways: Ways, by_side: Map<Text, List<Metre?>> = Map() }

fn Trial.open_bank(self) -> FreeBank {
  var free = FreeBank { ways: Ways { scene: @scene, period: @plan_period(), carry: @carry } }

  for side in Side.all {
    free.by_side[side.name] = @metres_of(side.whole()).map(metre => some(metre))
  }

  for notice in @scene.notices {
    if notice.is_in_force(@plan_period()) { free.remove(notice.stretch()) }
  }

  for stretch in free.ways.no_way_in() { free.remove(stretch) }
  free
}

fn FreeBank.remove(edit self, stretch: Stretch) {
  edit metres = @by_side.get(stretch.bank) else panic("it's a generated bank")
  for at in stretch.span.from..stretch.span.to { metres[at] = none }
}

fn FreeBank.has_overdue(self) -> Bool {
  @by_side.any((_, metres) => metres.any(metre => metre?.is_overdue() == true))
}

// What a walk is worth as a check: its overdue metres, each by its days unseen, and then its bags.
data Worth { days_unseen: Int = 0, bags: F64 = 0.0 }

fn Worth.add(edit self, metre: Metre, times: Int) {
  if metre.is_overdue() { @days_unseen += times * metre.days_unseen }
  if metre.is_visited { @bags += F64(times) * metre.bags }
}

// The longest walk that fits a crew and has a way in, for each metre where one could end. Those
// with no metre that's been unseen for `least_days` are left out.
fn FreeBank.walks(self, capacity: F64, reach: Int, least_days: Int = 0) -> List<Worth> {
  var walks = List<Worth>()
  for bank, metres in @by_side {
    var walk = Deque<Metre>(), load = 0.0, worth = Worth {}, old_metres = 0
    for at, next in metres {
      if next is some(metre) {
        walk.push_back(metre)
        load += metre.bags
        worth.add(metre, 1)
        if metre.days_unseen >= least_days { old_metres += 1 }
      }

      while not walk.is_empty() {
        stretch = Stretch { bank, span: Span { from: at + 1 - walk.size, to: at + 1 } }
        is_too_much = next is none or walk.size > reach or load > capacity
        if not is_too_much and @ways.can_enter(stretch) { break }
        behind = walk.pop_front() else break
        load -= behind.bags
        worth.add(behind, -1)
        if behind.days_unseen >= least_days { old_metres -= 1 }
      }

      if least_days > 0 and old_metres == 0 { continue }

      // A crew stops on the metre that fills it, so a full walk can't be clean at both ends.
      has_clean_ends = walk.first()?.bags == 0.0 and walk.last()?.bags == 0.0
      if load < capacity - 1e-9 or not has_clean_ends { walks.push(worth) }
    }
  }

  walks
}

fn FreeBank.expect_best_check(self, metres: [Metre], capacity: F64, reach: Int) {
  // Once any free bank is over a year unseen, a check has to include some of the longest unseen.
  longest = @by_side.values().flat_map(side => side.map(metre => metre?.days_unseen else 0)).max()
  least_days = if longest is some(days) and days > 365 { days } else { 0 }
  expect metres.any(metre => metre.days_unseen >= least_days)

  var worth = Worth {}
  for metre in metres { worth.add(metre, 1) }
  expect worth.days_unseen > 0
  for other in @walks(capacity, reach, least_days) {
    expect other.days_unseen <= worth.days_unseen
    if other.days_unseen == worth.days_unseen { expect other.bags < worth.bags + 0.001 }
  }
}

test "each crew in turn gets the best walk that's left, if that's worth its trip" (
  generated: Trial,
) {
  trial = Trial { ..generated, scene: generated.scene.each_form() }
  planned = trial.plan()
  var free = trial.open_bank()
  for crew in List.filled_by(trial.sizes.size, at => at).sorted_by(at => -trial.sizes[at]) {
    capacity = trial.bags_for(trial.sizes[crew])
    enough = min(0.5, capacity / 2.0)
    walks = free.walks(capacity, trial.reach)
    most = walks.map(walk => walk.bags).max() else panic("there's one for each metre")
    outing = planned.outings.first_where(each => each.crew == crew) else {
      expect not free.has_overdue() and most < enough - 1e-9
      continue
    }

    // Plans compare bags in thousandths.
    match outing.goal {
      :collect => expect outing.route.tally.bags > max(most, enough) - 0.001
      :check => free.expect_best_check(trial.metres_of(outing.route.stretch), capacity, trial.reach)
    }

    expect free.ways.can_enter(outing.route.stretch)
    expect outing.gate == free.ways.gate_for(outing.route.stretch)
    free.remove(outing.route.stretch)
  }

  if planned.spare_check is some(spare) {
    expect free.ways.can_enter(spare.stretch) and spare.gate == free.ways.gate_for(spare.stretch)
    smallest = trial.sizes.min() else panic("there's a crew")
    free.expect_best_check(trial.metres_of(spare.stretch), trial.bags_for(smallest), trial.reach)
  }
}

test "gates that each serve all of their bank change no choice" (generated: Trial) {
  var trial = Trial { ..generated, scene: generated.scene.each_form(), carry: 8 * samples.step }
  trial.scene.notices = []
  gated = trial.plan()
  trial.scene.stiles = []
  ungated = trial.plan()
  expect gated.spare_check?.stretch == ungated.spare_check?.stretch
  for crew in 0..trial.sizes.size { expect gated.stretch_for(crew) == ungated.stretch_for(crew) }
}

test "exactly half a bag is worth a trip" {
  // An unfinished cleanup that took nothing leaves one bag, and the crew can reach half of it.
  half = each(1..=120)
  whole = north(0, 2 * half)
  book = north_book(2 * half, [finished(0, whole, 0), samples.unfinished(0, whole, 0)])
  expect plan(book, day(0), Crews { sizes: [1], bags_each: 3.0, reach: half }).outings.size == 1
  if half > 1 {
    expect plan(book, day(0), Crews { sizes: [1], bags_each: 3.0, reach: half - 1 }).outings
      .is_empty()
  }
}

type ShortLength = Int where 1 <= it <= 300
type FewBags = Int where 1 <= it <= 4

// Whole bags often tie, so this tries each comparison at its limit.
test "a crew's goal depends on the bags, and not on how many metres they lie on" (
  length: ShortLength,
  on_unvisited: FewBags,
  left_behind: FewBags,
  size: FewBags,
) {
  // The unvisited half is expected to have what the first visit found.
  half = north(0, length)
  book = north_book(2 * length, [
    finished(0, half, bags.Hundredths.units(100 * on_unvisited)),
    samples.unfinished(0, half, bags.Hundredths.units(200 * left_behind)),
  ])

  crews = Crews { sizes: [size], bags_each: 3.0, reach: length }
  planned = plan(trusting_first_visit(book), day(0), crews)
  expect (planned.outings[0].goal is :check) == (left_behind < size and left_behind < on_unvisited)
}
