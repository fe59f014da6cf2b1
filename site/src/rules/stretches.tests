import ./fixtures { bo, flat, history_of, home }

fn figures(stretches: [Stretch]) -> List<(Int, Int, Cents, Cents)> {
  stretches.map(it => (it.from, it.until, it.old_price, it.new_price))
}

test "a year with no changes is one stretch" {
  expect figures(compare(history_of([]), history_of([]))) == [(0, 365, 640_00, 640_00)]
}

test "each stretch is priced at its own rate" {
  // 73 days are a fifth of the year. The city adds $180 a year, and so does Bo.
  before = history_of([(219, :add_driver(bo))])
  after = history_of([(73, :move(home, flat)), (219, :add_driver(bo))])
  expect figures(compare(before, after))
    == [(0, 73, 128_00, 128_00), (73, 219, 256_00, 328_00), (219, 365, 328_00, 400_00)]
}

test "a change on the first or the last day leaves no empty stretch" {
  after = history_of([(0, :add_driver(bo)), (364, :remove_driver("Bo", none))])
  expect figures(compare(history_of([]), after))
    == [(0, 364, 638_24, 817_75), (364, 365, 1_76, 1_76)]
}
