// Counts 32-bit numbers without hashing them: in a table if they're close together, and otherwise
// by sorting.
import hint
import masks
import sorted/numbers as vector_sorts

// Distinct numbers in rising order, and how often each was seen. `counts` is empty if each was seen
// once, which halves a key's size.
pub data Counted { numbers: List<u32> = [], counts: List<u32> = [] }
  where counts.is_empty() or counts.size == numbers.size

pub inline fn Counted.count_at(self, index: Int) -> u32 {
  if @counts.is_empty() { 1 } else { @counts[index] }
}

fn Counted.of_sorted(take numbers: List<u32>) -> Counted {
  if is_rising(numbers) { return Counted { numbers } }

  var counts = List.filled(numbers.size, u32(1)), last: Size = 0, count: u32 = 1
  for i in 1..numbers.size {
    is_new = numbers[i] != numbers[last]
    last += Int(is_new)
    count = count * u32(Int(not is_new)) + 1
    (numbers[last], counts[last]) = (numbers[i], count)
  }

  Counted { numbers: copy numbers[..last + 1], counts: copy counts[..last + 1] }
}

simd fn is_rising(numbers: [u32]) -> Bool {
  for i in 1..numbers.size {
    if numbers[i - 1] >= numbers[i] { return false }
  }

  true
}

// A number that's in both gets the sum of its counts.
pub fn merge(take left: Counted, take right: Counted) -> Counted {
  if left.numbers.is_empty() { return right }
  if right.numbers.is_empty() { return left }

  // Stretches that only one side has are copied whole, as most of a key or a reference is.
  var numbers = List<u32>(), counts = List<u32>(), i: Size = 0, j: Size = 0
  numbers.reserve_exact(left.numbers.size + right.numbers.size)
  while i < left.numbers.size or j < right.numbers.size {
    if i < left.numbers.size and right.numbers.get(j) == left.numbers[i] {
      counts.grow_to(numbers.size, 1)
      numbers.push(left.numbers[i])
      counts.push(left.count_at(i) + right.count_at(j))
      (i, j) = (i + 1, j + 1)
    } else {
      i = left.copy_below(i, right.numbers.get(j), edit numbers, edit counts)
      j = right.copy_below(j, left.numbers.get(i), edit numbers, edit counts)
    }
  }

  if not counts.is_empty() { counts.grow_to(numbers.size, 1) }
  Counted { numbers, counts }
}

// Appends the numbers from position `from` that are below `limit`, and returns where they end.
inline fn Counted.copy_below(
  self,
  from: Size,
  limit: u32?,
  edit numbers: List<u32>,
  edit counts: List<u32>,
) -> Size {
  end = if limit is some(number) { skip_below(@numbers, from, number) } else { @numbers.size }
  if not @counts.is_empty() {
    counts.grow_to(numbers.size, 1)
    counts.extend(@counts[from..end])
  }

  numbers.extend(@numbers[from..end])
  end
}

// Returns the first position at or after `from` whose number isn't below `target`. Its steps
// double, so a short skip is cheap and a long one takes logarithmic time.
pub fn skip_below(rising: [u32], from: Size, target: u32) -> Size {
  require from <= rising.size

  if from == rising.size or rising[rising.size - 1] < target { return rising.size }
  if rising[from] >= target { return from }

  // A key's numbers often have no gaps.
  unbroken = from + (target - rising[from])
  if rising.get(unbroken) == target { return unbroken }

  var low = from, step = 1
  while low + step <= rising.size and rising[low + step - 1] < target {
    low += step
    step *= 2
  }

  low + rising[low..min(low + step - 1, rising.size)].partition_point(number => number < target)
}

// The window may grow by this many bytes for each number that's waiting to be counted.
const max_sparseness = 16

// Numbers are sorted once this many batches have waited, and still don't justify a window.
const patience = 32

const sample_size = 32
const block_size = 64

// A number's count is the sum of its byte in the window, 256 for each time that the byte has
// wrapped, and its count in `sorted`.
pub type NumberCounter {
  pub pending: List<u32> = [],  // Add numbers here, and then call `settle`.
  expected_rows: Size,
  batch_size: Size,
  settle_at: Size,
  low: Size = 0,  // the window's first number
  window: List<u8> = [],
  wraps: Map<u32, Int>,
  sorted: Counted = Counted {},
}

// `expected_rows` is only a guess, which saves growing a key's list step by step.
pub fn NumberCounter.new(expected_rows: Size, batch_size: Size = 1 << 13) -> NumberCounter {
  NumberCounter { expected_rows, batch_size, settle_at: batch_size, wraps: Map() }
}

pub fn NumberCounter.settle(edit self) {
  if @pending.size < @settle_at { return }

  // A rising key is already as small as it will get.
  if is_rising(@pending) {
    @pending.reserve_exact((@expected_rows - @pending.size).clamp(0, 256 * @pending.size))
  } else {
    @count_in_window()
    if @pending.size >= max(patience * @batch_size, @sorted.numbers.size) { @sort_pending() }
  }

  @settle_at = max(@batch_size, 2 * @pending.size)
}

pub fn NumberCounter.finish(take self) -> Counted {
  if not is_rising(@pending) or not @window.is_empty() { @count_in_window() }
  @sort_pending()

  var wrapped = @wraps.keys()
  wrapped.sort()
  counts = wrapped.map(number => u32(256 * (@wraps.get(number) else panic("it's a key"))))
  in_window = merge(read_window(@window, @low), Counted { numbers: wrapped, counts })
  merge(in_window, take @sorted)
}

fn NumberCounter.sort_pending(edit self) {
  if not is_rising(@pending) { vector_sorts.sort_u32s(edit @pending) }
  @sorted = merge(replace(edit @sorted, Counted {}), Counted.of_sorted(@pending.take()))
}

// Leaves the numbers that are outside the window pending.
fn NumberCounter.count_in_window(edit self) {
  @widen()
  if @window.is_empty() { return }
  var done: Size = 0, left: Size = 0
  loop {
    (done, left) = add_to_window(edit @pending, done, left, @low, edit @window)
    number = @pending.get(done) else break
    @wraps.increment(number)
    done += 1
  }

  @pending.truncate(left)
}

// Counts the numbers from position `from` on, and moves those outside the window down to `kept` and
// on. It stops at a number whose count has wrapped, and returns where both have got to.
fn add_to_window(
  edit numbers: [u32],
  from: Size,
  kept: Size,
  low: Size,
  edit window: [u8],
) -> (Size, Size) {
  hint.no_inline()
  var left = kept
  for i in from..numbers.size {
    number = numbers[i]
    if edit window.get(number - low) is some(count) {
      count = count +% 1
      if count == 0 { return (i, left) }
    } else {
      numbers[left] = number
      left += 1
    }
  }

  (numbers.size, left)
}

// Stretches the window over the bulk of the pending numbers, if they're dense enough. It goes by a
// sample's quartiles, so that a few far-off orphans don't matter.
fn NumberCounter.widen(edit self) {
  if @pending.size < sample_size { return }
  var sample = [u32(0); sample_size]
  for k in 0..sample_size { sample[k] = @pending[k * @pending.size / sample_size] }
  sample.sort()
  (lower, upper) = (Int(sample[sample_size / 4]), Int(sample[3 * sample_size / 4]))
  end = @low + @window.size
  if @low <= lower and upper < end { return }

  reach = upper - lower
  var new_low = max(lower - reach, 0), new_end = upper + reach + 1
  if not @window.is_empty() { (new_low, new_end) = (min(new_low, @low), max(new_end, end)) }
  if new_end - new_low - @window.size > max_sparseness * @pending.size { return }

  // Growing by at least half keeps the copying linear.
  new_size = max(new_end - new_low, @window.size + @window.size / 2).round_up(block_size)
  if not @window.is_empty() and new_low < @low { new_low = max(new_end - new_size, 0) }
  var window = List.filled(new_size, u8(0))
  if not @window.is_empty() { window[@low - new_low..end - new_low].copy_from(@window) }
  (@low, @window) = (new_low, window)
}

simd fn read_window(window: [u8], low: Size) -> Counted {
  size = window.count(count => count != 0)
  has_repeats = window.any(count => count > 1)
  var numbers = List.filled(size, u32(0))
  var counts = List.filled(if has_repeats { size } else { 0 }, u32(0))
  var found: Size = 0
  for at in 0..window.size by block_size {
    block = window[at..at + block_size]
    var marks = masks.bitmask_x64(k => block[k] != 0)
    while marks != 0 {
      k = masks.first_set_bit(marks)
      marks = masks.clear_first_set_bit(marks)
      numbers[found] = u32(low + at + k)
      if has_repeats { counts[found] = block[k] }
      found += 1
    }
  }

  Counted { numbers, counts }
}
