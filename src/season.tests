// Runs the whole method on a made-up river whose true refill rates are known.
import random
import ./bags { Bags, Hundredths }
import ./logbook { Bank, Gate, Logbook }
import ./plans { Crews }
import ./testing/samples { day, north }
import ./stretches { Span }
import ./survey { Survey }

const length = 6000

// In bags a kilometre a week. Two weirs trap most of the litter.
fn true_rate(metre: Int) -> F64 {
  if 1200 <= metre < 1600 or 4400 <= metre < 4800 { 30.0 } else { 1.0 }
}

type River { bags_by_metre: List<F64>, book: Logbook, today: Int = 0 }

fn River.new() -> River {
  bags_by_metre = List.filled_by(length, metre => true_rate(metre) * 4.0 / 1000.0)
  River { bags_by_metre, book: samples.north_book(length, []) }
}

fn River.wait_a_week(edit self) {
  @today += 7
  for metre in 0..length { @bags_by_metre[metre] += true_rate(metre) / 1000.0 }
}

// A crew takes all that it can carry, from along the whole span, and reports. Returns its bags.
fn River.clean(edit self, span: Span, capacity: F64) -> F64 {
  found = @bags_by_metre[span.from..span.to].sum()
  taken = min(found, capacity)
  for metre in span.from..span.to {
    @bags_by_metre[metre] *= if taken == found { 0.0 } else { 1.0 - taken / found }
  }

  reported: Bags = Hundredths.from_float(taken, :half_even) else panic("it's a few bags")
  var cleanup = samples.finished(@today, north(span.from, span.to), reported)
  if taken < found { cleanup.outcome = :unfinished }
  @book.cleanups.push(cleanup)
  taken
}

test "overlapping walks reveal where the litter returns" {
  var river = River.new(), rng = random.new(each(1, 2, 3))
  years = each(1, 3)
  for _ in 0..52 * years {
    river.wait_a_week()
    for _ in 0..3 {
      from = rng.below(15) * 400
      _ = river.clean(Span { from, to: min(from + (1 + rng.below(3)) * 400, length) }, 999.0)
    }
  }

  for part in Survey.of(river.book, day(river.today)).parts {
    learned = (part.refill.learned_rate() else panic("each part was cleared twice")) * 7000.0
    metre = part.stretch.span.from

    // A surplus is spread along its walk, so at first a weir's neighbours get some of its litter.
    is_near_weir = [metre - 400, metre, metre + 400].any(each => true_rate(each) > 1.0)
    expect (learned - true_rate(metre)).abs() < if years == 1 and is_near_weir { 9.0 } else { 4.0 }
  }
}

test "following the plans for a year beats taking the bank in turn" {
  crews = Crews { sizes: [5, 4], bags_each: 3.0, reach: 400 }
  var planned = River.new(), planned_bags = 0.0, in_turn = River.new(), in_turn_bags = 0.0
  for week in 0..52 {
    planned.wait_a_week()
    for outing in plans.plan(planned.book, day(planned.today), crews).outings {
      planned_bags += planned.clean(outing.route.stretch.span, F64(crews.sizes[outing.crew] * 3))
    }

    in_turn.wait_a_week()
    for crew, size in crews.sizes {
      from = (week * 2 + crew) * 400 % length
      in_turn_bags += in_turn.clean(Span { from, to: from + 400 }, F64(size * 3))
    }
  }

  expect planned_bags > 1.5 * in_turn_bags
  expect Survey.of(planned.book, day(planned.today)).parts
    .all(part => part.condition is not :unknown)
}

test "bank that's always found clean keeps turning up, though one weir could fill every crew" {
  crews = Crews { sizes: List.filled(each(1, 2, 3), 1), bags_each: 3.0, reach: 1500 }
  quiet = north(400, length)
  var book =
    samples.north_book(length, [samples.finished(-7, quiet, 0), samples.finished(0, quiet, 0)])
  weir = north(0, 400)
  for week in 0..156 {
    book.cleanups.push(samples.unfinished(week * 7, weir, 50))
    for outing in plans.plan(book, day(week * 7), crews).outings {
      book.cleanups.push(samples.finished(week * 7, outing.route.stretch, 0))
    }

    // No metre goes unseen for half a year.
    expect Survey.of(book, day(week * 7)).parts
      .all(part => (part.condition.last_visit() else day(0)) > day(week * 7 - 182))
  }
}

type Kilometres = Int where 1 <= it <= 9
type ScrapLength = Int where 1 <= it <= 300
data Scrap { length: ScrapLength, is_visited: Bool }
type Scraps = List<Scrap> where it.size <= 3
type CrewCount = Int where 1 <= it <= 3
type Tenth = Int where 0 <= it <= 10
type GatePlaces = List<Tenth> where it.size <= 4
type ShortCarry = Int where 1 <= it <= 750

test "if we carry out the checks, no bank is passed over, however short it is" (
  kilometres: Kilometres,
  scraps: Scraps,
  crew_count: CrewCount,
  gate_places: GatePlaces,
  carry: ShortCarry,
) {
  crews = Crews { sizes: List.filled(crew_count, 4), bags_each: 3.0, reach: 1500, carry }
  river = north(0, kilometres * 1000)
  var book = samples.north_book(river.span.to, [samples.finished(-7, river, 0)])
  book.banks.push(Bank { name: "weir", length: 400 })
  weir = book.banks[1].whole()
  for at, scrap in scraps {
    bank = Bank { name: "scrap {at}", length: scrap.length }
    book.banks.push(bank)
    if scrap.is_visited {
      book.cleanups.extend([-7, 0].map(on => samples.finished(on, bank.whole(), 0)))
    }
  }

  has_gates = each(false, true)
  if has_gates {
    book.gates = Set.of(gate_places)
      .map(tenth => Gate { bank: "north", metre: tenth * kilometres * 100, name: "Stile {tenth}" })
  }

  // The weir can always fill the crews. The rest is found clean, and could be walked in 9 checks.
  for today in 0..3 * 365 by 28 {
    book.cleanups.push(samples.unfinished(today, weir, 50))
    planned = plans.plan(book, day(today), crews)
    var checks = planned.outings.filter(each => each.goal is :check).map(each => each.route.stretch)
    if planned.spare_check is some(spare) { checks.push(spare.stretch) }
    for stretch in checks { book.cleanups.push(samples.finished(today, stretch, 0)) }
  }

  // The only exception is bank that plans say there's no way in to.
  no_way_in = plans.plan(book, day(3 * 365), crews).no_way_in
  expect has_gates or no_way_in.is_empty()
  for part in Survey.of(book, day(3 * 365)).parts {
    if no_way_in.any(stretch => stretch.contains(part.stretch)) { continue }
    expect part.condition.last_visit() is some(seen) and seen > day(365)
  }
}
