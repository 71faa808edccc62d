// Why a search of the table can stop at the first vacant slot.
part of shards

spec fn is_power_of_two(size: Int) -> Bool {
  any bits in 0..64 { size == 1 << bits }
}

// Whether a search that starts at `from` passes `slot` before it gets to `to`.
spec fn is_passed(from: Int, slot: Int, to: Int) -> Bool {
  if from <= to { from <= slot < to } else { from <= slot or slot < to }
}

spec fn are_filled(slots: [u32], from: Int, to: Int) -> Bool {
  every at, slot in slots {
    if is_passed(from, at, to) { slot != 0 }
  }
}

spec fn is_reachable(slots: [u32], in_position: u32, position: Int, entry: Entry) -> Bool {
  slots.get(entry.slot) is some(slot)
    and slot != 0
    and slot & in_position == position + 1
    and slot & ~in_position == tag_of(entry.hash, in_position)
    and are_filled(slots, home(entry.hash, slots.size), entry.slot)
}

proof fn wraps_around(at: Int, size: Size) {
  require is_power_of_two(size), 0 <= at < size
  claim (at + 1) & (size - 1) == if at + 1 == size { 0 } else { at + 1 }
}

proof fn slot_has_both(hash: u64, in_position: u32, position: u32) {
  require position & ~in_position == 0, position > 0

  spec slot = tag_of(hash, in_position) | position
  claim slot != 0
    and slot & in_position == position
    and slot & ~in_position == tag_of(hash, in_position) by bits
}
