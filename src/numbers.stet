// Counts 32-bit numbers without hashing them: in a table if they're close together, and otherwise
// by sorting.
part proofs/numbers

import masks
import sorted/numbers as vector_sorts
import ./rising { Rising, Run, is_rising, rises, skip_below, skips_to }

// Distinct numbers in rising order, and how often each was seen. `counts` is empty if each was seen
// once, which halves a key's size.
pub data Counted { numbers: Rising = :listed([]), counts: List<u32> = [] }
  where counts.is_empty() or (numbers is :listed(list) and list.size == counts.size)

pub inline fn Counted.count_at(self, index: Int) -> u32 {
  if @counts.is_empty() { 1 } else { @counts[index] }
}

// How often `number` was seen, going by the positions before `end`.
pub spec fn times_in(numbers: [u32], counts: [u32], end: Int, number: Int) -> Int {
  range_list(0, end).sum(at => if numbers.get(at) is some(other) and other == number {
    Int(counts.get(at) else 1)
  } else {
    0
  })
}

pub spec fn Counted.times_seen(self, number: Int) -> Int {
  times_in(@numbers.numbers(), @counts, @numbers.size(), number)
}

pub spec fn Counted.is_rising(self) -> Bool { rises(@numbers.numbers()) }

fn Counted.of_sorted(take numbers: List<u32>) -> Counted {
  if is_rising(numbers) {
    numbers.shrink_to_fit()
    return Counted { numbers: Rising.of(numbers) }
  }

  var counts = List.filled(numbers.size, u32(1)), last: Size = 0, count: u32 = 1
  for i in 1..numbers.size {
    is_new = numbers[i] != numbers[last]
    last += Int(is_new)
    count = count * u32(Int(not is_new)) + 1
    (numbers[last], counts[last]) = (numbers[i], count)
  }

  Counted { numbers: :listed(copy numbers[..last + 1]), counts: copy counts[..last + 1] }
}

pub fn merge(take left: Counted, take right: Counted) -> Counted {
  // A number that's in both gets the sum of its counts.
  claim if (old left).is_rising() and (old right).is_rising() {
    result.is_rising() and every number: u32 {
      result.times_seen(number) == (old left).times_seen(number) + (old right).times_seen(number)
    }
  }

  if left.numbers.size() == 0 { return right }
  if right.numbers.size() == 0 { return left }

  // Stretches that only one side has are copied whole, as most of a key or a reference is.
  spec (left_counts, right_counts) = (left.counts, right.counts)
  (lefts, rights) = (left.numbers.into_list(), right.numbers.into_list())
  var numbers = List<u32>(), counts = List<u32>(), i: Size = 0, j: Size = 0
  numbers.reserve_exact(lefts.size + rights.size)
  if left.counts.size + right.counts.size > 0 { counts.reserve_exact(lefts.size + rights.size) }
  while i < lefts.size or j < rights.size {
    invariant i <= lefts.size and j <= rights.size and counts.size <= numbers.size
    invariant if rises(lefts) and rises(rights) {
      rises(numbers) and comes_before(numbers, lefts, i) and comes_before(numbers, rights, j)
    }

    invariant every number: u32 {
      times_in(numbers, counts, numbers.size, number)
        == times_in(lefts, left_counts, i, number) + times_in(rights, right_counts, j, number)
    }

    if i < lefts.size and rights.get(j) == lefts[i] {
      spec (old_numbers, old_counts) = (numbers, counts)
      counts.grow_to(numbers.size, 1)
      numbers.push(lefts[i])
      counts.push((left.counts.get(i) else 1) + (right.counts.get(j) else 1))
      proof same_times(old_numbers, old_counts, numbers, counts, old_numbers.size)
      (i, j) = (i + 1, j + 1)
    } else {
      i = copy_below(lefts, left.counts, i, rights.get(j), edit numbers, edit counts)
      j = copy_below(rights, right.counts, j, lefts.get(i), edit numbers, edit counts)
    }
  }

  if counts.is_empty() { return Counted { numbers: Rising.of(numbers) } }
  spec old_counts = counts
  counts.grow_to(numbers.size, 1)
  proof same_times(numbers, old_counts, numbers, counts, numbers.size)
  Counted { numbers: :listed(numbers), counts }
}

// Appends one side's numbers below `limit`, from position `from` on. Returns where they end.
inline fn copy_below(
  side: [u32],
  side_counts: [u32],
  from: Size,
  limit: u32?,
  edit numbers: List<u32>,
  edit counts: List<u32>,
) -> Size {
  proved require from <= side.size and counts.size <= numbers.size
  proved require side_counts.is_empty() or side_counts.size == side.size
  claim from <= result <= side.size and counts.size <= numbers.size
  claim numbers == old numbers + side[from..result]
  claim if rises(side) and limit is some(number) { skips_to(side, from, number, result) }
  claim every number: u32 {
    times_in(numbers, counts, numbers.size, number)
        - times_in(old numbers, old counts, old numbers.size, number)
      == times_in(side, side_counts, result, number) - times_in(side, side_counts, from, number)
  } by {
    copied_times(old numbers, old counts, numbers, counts, side, side_counts, from, result, number)
  }

  end = if limit is some(number) { skip_below(side, from, number) } else { side.size }
  if not side_counts.is_empty() {
    counts.grow_to(numbers.size, 1)
    counts.extend(side_counts[from..end])
  }

  numbers.extend(side[from..end])
  end
}

// The window may grow by this many bytes for each number that's waiting to be counted.
const max_sparseness = 16

// Numbers are sorted once this many batches have waited, and still don't justify a window.
const patience = 32

const sample_size = 32
const block_size = 64

// A number's count is the sum of its byte in the window, 256 for each time that the byte has
// wrapped, and its count in `sorted`.
pub type NumberCounter {
  pub pending: List<u32> = [],  // Add numbers here, and then call `settle`.
  batch_size: Size,
  settle_at: Size,
  low: Size = 0,  // the window's first number
  window: List<u8> = [],
  wraps: Map<u32, Int>,
  sorted: Counted = Counted {},
}

pub fn NumberCounter.new(batch_size: Size = 1 << 13) -> NumberCounter {
  NumberCounter { batch_size, settle_at: batch_size, wraps: Map() }
}

pub fn NumberCounter.settle(edit self) {
  if @pending.size < @settle_at { return }

  // A rising key is already as small as it will get, unless it has no gaps.
  if is_rising(@pending) {
    @extend_run()
  } else {
    @count_in_window()
    if @pending.size >= max(patience * @batch_size, @sorted.numbers.size()) { @sort_pending() }
  }

  @settle_at = max(@batch_size, 2 * @pending.size)
}

pub fn NumberCounter.finish(take self) -> Counted {
  if is_rising(@pending) and @window.is_empty() { @extend_run() } else { @count_in_window() }
  @sort_pending()

  var wrapped = @wraps.keys()
  wrapped.sort()
  counts = wrapped.map(number => u32(256 * (@wraps.get(number) else panic("it's a key"))))
  in_window = merge(read_window(@window, @low), Counted { numbers: :listed(wrapped), counts })
  merge(in_window, take @sorted)
}

// Moves the pending numbers, which are rising, to `sorted` if that leaves it one unbroken run.
fn NumberCounter.extend_run(edit self) {
  last = @pending.last() else return
  first = if @sorted.numbers is :run(run) { run.first } else { @pending[0] }
  size = @sorted.numbers.size()
  if @pending[0] == first + size and last - @pending[0] == @pending.size - 1 {
    @sorted = Counted { numbers: :run(Run { first, size: size + @pending.size }) }
    @pending.clear()
  }
}

fn NumberCounter.sort_pending(edit self) {
  if not is_rising(@pending) { vector_sorts.sort_u32s(edit @pending) }
  @sorted = merge(replace(edit @sorted, Counted {}), Counted.of_sorted(@pending.take()))
}

// Leaves the numbers that are outside the window pending.
fn NumberCounter.count_in_window(edit self) {
  @widen()
  if @window.is_empty() { return }
  var done: Size = 0, left: Size = 0
  loop {
    (done, left) = add_to_window(edit @pending, done, left, @low, edit @window)
    number = @pending.get(done) else break
    @wraps.increment(number)
    done += 1
  }

  @pending.truncate(left)
}

// Counts the numbers from position `from` on, and moves those outside the window down to `kept` and
// on. It stops at a number whose count has wrapped, and returns where both have got to.
fn add_to_window(
  edit numbers: [u32],
  from: Size,
  kept: Size,
  low: Size,
  edit window: [u8],
) -> (Size, Size) {
  var left = kept
  for i in from..numbers.size {
    number = numbers[i]
    if edit window.get(number - low) is some(count) {
      count = count +% 1
      if count == 0 { return (i, left) }
    } else {
      numbers[left] = number
      left += 1
    }
  }

  (numbers.size, left)
}

// Stretches the window over the bulk of the pending numbers, if they're dense enough. It goes by a
// sample's quartiles, so that a few far-off orphans don't matter.
fn NumberCounter.widen(edit self) {
  if @pending.size < sample_size { return }
  var sample = [u32(0); sample_size]
  for k in 0..sample_size { sample[k] = @pending[k * @pending.size / sample_size] }
  sample.sort()
  (lower, upper) = (Int(sample[sample_size / 4]), Int(sample[3 * sample_size / 4]))
  end = @low + @window.size
  if @low <= lower and upper < end { return }

  reach = upper - lower
  var new_low = max(lower - reach, 0), new_end = upper + reach + 1
  if not @window.is_empty() { (new_low, new_end) = (min(new_low, @low), max(new_end, end)) }
  if new_end - new_low - @window.size > max_sparseness * @pending.size { return }

  // Growing by at least half keeps the copying linear.
  new_size = max(new_end - new_low, @window.size + @window.size / 2).round_up(block_size)
  if not @window.is_empty() and new_low < @low { new_low = max(new_end - new_size, 0) }
  var window = List.filled(new_size, u8(0))
  if not @window.is_empty() { window[@low - new_low..end - new_low].copy_from(@window) }
  (@low, @window) = (new_low, window)
}

simd fn read_window(window: [u8], low: Size) -> Counted {
  size = window.count(count => count != 0)
  has_repeats = window.any(count => count > 1)
  if not has_repeats and window.find(1) is some(start) and window.find_last(1) == start + size - 1 {
    return Counted { numbers: :run(Run { first: u32(low + start), size }) }
  }

  var numbers = List.filled(size, u32(0))
  var counts = List.filled(if has_repeats { size } else { 0 }, u32(0))
  var found: Size = 0
  for at in 0..window.size by block_size {
    block = window[at..at + block_size]
    var marks = masks.bitmask_x64(k => block[k] != 0)
    while marks != 0 {
      k = masks.first_set_bit(marks)
      marks = masks.clear_first_set_bit(marks)
      numbers[found] = u32(low + at + k)
      if has_repeats { counts[found] = block[k] }
      found += 1
    }
  }

  Counted { numbers: :listed(numbers), counts }
}
