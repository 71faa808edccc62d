// Distinct 32-bit numbers in rising order. A key's often have no gaps, and then take no memory.

pub data Run { first: u32, size: Size } where size > 0, first + size <= 1 << 32

pub fn Run.last(self) -> u32 { u32(@first + @size - 1) }

pub type Rising = run(Run) | listed(List<u32>)

pub spec fn rises(numbers: [u32]) -> Bool {
  every j in 0..numbers.size {
    every i in 0..j { numbers[i] < numbers[j] }
  }
}

pub spec fn Rising.numbers(self) -> [u32] {
  claim result.size == @size()
  claim if self is :run(run) {
    every i in 0..result.size { result[i] == run.first + i }
  }

  match self {
    :run(run) => range_list(0, run.size).map(i => u32.wrap(run.first + i))
    :listed(numbers) => numbers
  }
}

// Whether `end` is the first position at or after `from` whose number isn't below `target`.
pub spec fn skips_to(numbers: [u32], from: Int, target: Int, end: Int) -> Bool {
  0 <= from <= end <= numbers.size
    and (every i in from..end { numbers[i] < target })
    and (every i in end..numbers.size { numbers[i] >= target })
}

// `numbers` have to be rising.
pub fn Rising.of(take numbers: List<u32>) -> Rising {
  claim if rises(old numbers) { result.numbers() == old numbers }

  first = numbers.first() else return :listed([])
  prove every i in 0..numbers.size {
    if rises(numbers) {
      first + i <= numbers[i] <= numbers[numbers.size - 1] - (numbers.size - 1 - i)
    }
  } by {
    rises_by_one_at_least(numbers, 0, i)
  }

  run = Run { first, size: numbers.size }
  if numbers.last() == run.last() { :run(run) } else { :listed(numbers) }
}

proof fn rises_by_one_at_least(numbers: [u32], i: Int, j: Int) {
  require rises(numbers), 0 <= i <= j < numbers.size
  claim numbers[j] - numbers[i] >= j - i
  decreases j - i

  if i < j { rises_by_one_at_least(numbers, i, j - 1) }
}

pub inline fn Rising.size(self) -> Size {
  match self {
    :run(run) => run.size
    :listed(numbers) => numbers.size
  }
}

pub inline fn Rising.at(self, position: Int) -> u32 {
  require 0 <= position < @size()
  claim result == @numbers()[position]

  match self {
    :run(run) => u32(run.first + position)
    :listed(numbers) => numbers[position]
  }
}

// Returns the first position at or after `from` whose number isn't below `target`.
pub inline fn Rising.position_of(self, from: Size, target: Int) -> Size {
  require from <= @size(), target >= 0
  claim if rises(@numbers()) { skips_to(@numbers(), from, target, result) }

  match self {
    :run(run) => (target - run.first).clamp(from, run.size)
    :listed(numbers) => skip_below(numbers, from, u32.of(target) else return numbers.size)
  }
}

pub fn Rising.into_list(take self) -> List<u32> {
  claim result == (old self).numbers()

  match take self {
    :run(run) => List.filled_by(run.size, i => u32(run.first + i))
    :listed(numbers) => numbers
  }
}

pub simd fn is_rising(numbers: [u32]) -> Bool {
  claim result == rises(numbers)

  for i in 1..numbers.size {
    if numbers[i - 1] >= numbers[i] { return false }
  }

  true
}

// Returns the first position at or after `from` whose number isn't below `target`. Its steps
// double, so a short skip is cheap and a long one takes logarithmic time.
pub fn skip_below(numbers: [u32], from: Size, target: u32) -> Size {
  require from <= numbers.size
  claim if rises(numbers) { skips_to(numbers, from, target, result) }

  if from == numbers.size or numbers[numbers.size - 1] < target { return numbers.size }
  var low = from, step = 1
  while low + step <= numbers.size and numbers[low + step - 1] < target {
    invariant from <= low <= numbers.size and step >= 1

    low += step
    step *= 2
  }

  low + numbers[low..min(low + step - 1, numbers.size)].partition_point(number => number < target)
}
