import ./testing/gate_model { Ways }
import ./testing/samples { Period, Place, day, flood, north, north_book, start_of }
import ./testing/scenes { Scene }

type Steps = Int where 1 <= it <= 9

fn weir_access(metre: Size, carry: Carry) -> Access {
  var book = north_book(3000, [])
  book.gates = [Gate { bank: "north", metre, name: "Weir" }]
  book.closures = [flood(0, 0, north(1000, 1100)), flood(0, 0, north(1100, 1200))]
  Access.of(book, day(0), carry)
}

test "a gate at a closure's edge serves the open side, and one within it serves nothing" {
  expect weir_access(1000, 750).no_way_in == [north(0, 250), north(1200, 3000)]
  expect weir_access(1200, 750).no_way_in == [north(0, 1000), north(1950, 3000)]
  expect weir_access(each(1001, 1100, 1199), 750).no_way_in == [north(0, 1000), north(1200, 3000)]
}

test "the longest carry still stops at a flood" {
  expect weir_access(3000, Int.max_value()).no_way_in == [north(0, 1000)]
}

test "a stretch's gate is the nearest that serves it" (
  scene: Scene,
  period: Period,
  steps: Steps,
  place: Place,
) {
  ways = Ways { scene, period, carry: steps * samples.step }
  expect Access.of(scene.book(), start_of(period), ways.carry).gate_for(place.stretch())
    == ways.gate_for(place.stretch())
}

test "there's no way in to just the open metres that no gate serves, joined and in order" (
  ways: Ways,
) {
  book = ways.scene.book()
  expect Access.of(book, start_of(ways.period), ways.carry).no_way_in == ways.no_way_in()
}
