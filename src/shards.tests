import sim
import ./dictionary

// Values with hashes that the test chooses, since real ones hardly ever collide.
data Weak { values: List<Int>, hash_mask: u64 }

Weak is Hashed {
  fn count(self) -> Size { @values.size }

  fn prefetch(self, _index: Int) {}

  fn hash_at(self, index: Int) -> u64 { ~(dictionary.scramble(u64(@values[index])) & @hash_mask) }

  fn is_same(self, index: Int, other: Weak, other_index: Int) -> Bool {
    @values[index] == other.values[other_index]
  }

  fn arrange(edit self, edit counts: List<u32>, take value_shards: List<u8>, starts: [Size]) {
    if @hash_mask % 2 == 0 {
      order = order_of(value_shards, starts)
      @values = order.map(index => @values[index])
      if not counts.is_empty() { counts = order.map(index => counts[index]) }
    } else {
      arrange_in_place(value_shards, starts, (from, to) => {
        @values.swap(from, to)
        if not counts.is_empty() { counts.swap(from, to) }
      })
    }
  }
}

// Odd columns have counts, which tell the value that they belong to.
fn check_codes(columns: [List<Int>], hash_mask: u64, first_code: Size) {
  bags = List.filled_by(columns.size, column => Bag {
    column,
    values: Weak { values: columns[column], hash_mask },
    counts: if column % 2 == 0 { [] } else { columns[column].map(value => u32(value + 1)) },
  })

  (book, coded) = assign(bags, first_code)
  expect book.end_code == first_code + columns.sum(values => values.size)
  expect coded.map(((column, _)) => column).sorted() == List.filled_by(columns.size, i => i)

  var code_of = Map<Int, u32>()
  for (column, counted) in coded {
    var found = List<Int>()
    codes = counted.numbers.into_list()
    expect rising.is_rising(codes)
    for position, code in codes {
      book.with_value(code, (owner, index) => found.push(owner.values[index]))
      value = found[position]
      expect first_code <= code < book.end_code and code_of.get_or_insert(value, code) == code
      expect counted.count_at(position) == if column % 2 == 0 { 1 } else { value + 1 }
    }

    expect found.sorted() == columns[column].sorted()
  }
}

test "values share a code exactly when they're equal, however their hashes collide" (
  drawn: List<List<u8>>,
) {
  columns = drawn.map(bytes => Set.of(bytes + [7]).keys().map(byte => Int(byte)))
  hash_mask = sim.one_of([0, 1, 0xff, u64.max_value() <<% 24, u64.max_value()])

  // The last code may be the highest that there is.
  check_codes(columns, hash_mask, sim.one_of([0, (1 << 32) - columns.sum(values => values.size)]))
}

test "equal values share a code when there are enough for several shards, even if all go to one" {
  columns = List.filled_by(4, column => List.filled_by(2200, n => n * (column + 1)))
  check_codes(columns, each(u64.max_value(), u64.max_value() - 1, 0xff_ffff), 5)
}
