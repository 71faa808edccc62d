import sim

fn check_counts(numbers: [u32], batch_size: Size) {
  var counter = NumberCounter(batch_size), plain = Map<u32, Int>()
  for number in numbers {
    counter.pending.push(number)
    counter.settle()
    plain.increment(number)
  }

  counted = counter.finish()
  expect counted.numbers.into_list() == plain.keys().sorted()
  for i, number in counted.numbers.into_list() {
    expect plain.get(number) == Int(counted.count_at(i))
  }
}

test "any numbers get a Map's counts" (numbers: List<u32>) {
  check_counts(numbers + numbers.first_items(5), 1)
}

test "runs that rise, fall, repeat and jump get a Map's counts" (runs: [u8; 4]) {
  var numbers = List<u32>()
  for size in runs {
    start = [0, 900, 5000, 1 << 20, (1 << 32) - 1][Sim.below(5)]
    (step, spread) = (Sim.below(5) - 2, 1 << Sim.below(14))
    for i in 0..size { numbers.push(u32.wrap(start + i * step - Sim.below(spread))) }
  }

  trace(numbers)
  check_counts(numbers, 1 + Sim.below(60))
}

test "a count may outgrow its byte" {
  size = each(255, 256, 257, 512, 700)
  check_counts(List.filled_by(2 * size, i => u32(i % 2)) + [9000], each(1, 40, 5000))
}

test "several counts may outgrow their bytes, in any order" {
  check_counts(List.filled_by(1500, i => u32(4 - i % 5)), each(40, 5000))
}

test "a key with no gaps has no list and no counts" {
  stride = each(1, 7)
  var counter = NumberCounter()
  counter.pending = List.filled_by(100, i => u32(i * stride % 100))
  expect counter.finish() == Counted { numbers: :run(Run { first: 0, size: 100 }) }
}

test "a run may go on, break off or start again" {
  second_start = each(0, 15, 20, 21)
  check_counts(
    List.filled_by(60, i => u32(if i < 20 { i } else { second_start + i - 20 })),
    each(1, 10, 15),
  )
}
