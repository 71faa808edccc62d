// Why the search, which skips most pairs, finds all that the plain one would.
part of search

spec fn covers(near: Neighbors, known: Catalog) -> Bool {
  near.column_count() == known.columns.size and every left in 0..known.columns.size {
    every right in 0..known.columns.size {
      if known.values[left].shares_code(known.values[right]) { near.are_near(left, right) }
    }
  }
}

spec fn Findings.covers(self, known: Catalog, a: Int, b: Int) -> Bool {
  (if explains(known, a, b) { @has_link(a, b) })
    and (if explains(known, b, a) { @has_link(b, a) })
    and (if needs_warning(known, a, b) or needs_warning(known, b, a) { @warns_of(a, b) })
}

spec fn Findings.warns_of_all(self) -> Bool {
  every link in @links {
    if link.overlap.join_rows > link.overlap.left_rows { @warns_of(link.source, link.target) }
  }
}

spec fn Findings.is_union_of(self, parts: [Findings]) -> Bool {
  (every link in @links {
    any part in parts { part.links.has(link) }
  })
    and (every join in @fan_outs {
      any part in parts { part.fan_outs.has(join) }
    })
    and (every part in parts {
      every link in part.links { @links.has(link) }
    })
    and (every part in parts {
      every join in part.fan_outs { @fan_outs.has(join) }
    })
}

spec fn is_best_case(best: Evidence, actual: Evidence) -> Bool {
  best.source == actual.source
    and best.target == actual.target
    and best.names == actual.names
    and best.is_target_primary == actual.is_target_primary
    and best.shared_values >= actual.shared_values
}

spec fn Pair.is_best_case(self, known: Catalog) -> Bool {
  are_two_columns(known, @left, @right)
    and is_best_case(@forward, weigh(known, @left, @right))
    and is_best_case(@backward, weigh(known, @right, @left))
}

spec fn is_related(known: Catalog, source: Int, target: Int) -> Bool {
  refers_to(known, source, target) or needs_warning(known, source, target)
}

proof fn unshared_pair_is_unrelated(known: Catalog, left: Int, right: Int) {
  require are_two_columns(known, left, right)
  claim known.values[left].shares_code(known.values[right])
    or not (is_related(known, left, right) or is_related(known, right, left))

  shared_value_facts(known.values[left], known.values[right])
}

proof fn unpromising_pair_is_unrelated(known: Catalog, pair: Pair, wants_coincidences: Bool) {
  require pair.is_best_case(known)
  claim pair.is_promising(wants_coincidences)
    or not (is_related(known, pair.left, pair.right) or is_related(known, pair.right, pair.left))

  evidence.more_overlap_never_hurts(weigh(known, pair.left, pair.right), pair.forward)
  evidence.more_overlap_never_hurts(weigh(known, pair.right, pair.left), pair.backward)
}

proof fn union_keeps_link(all: Findings, parts: [Findings], part: Int, source: Int, target: Int) {
  require all.is_union_of(parts), 0 <= part < parts.size
  claim if parts[part].has_link(source, target) { all.has_link(source, target) }
}

proof fn union_keeps_warning(all: Findings, parts: [Findings], part: Int, a: Int, b: Int) {
  require all.is_union_of(parts), 0 <= part < parts.size
  claim if parts[part].warns_of(a, b) { all.warns_of(a, b) }
}

proof fn union_keeps_warnings(all: Findings, parts: [Findings]) {
  require all.is_union_of(parts), every part in parts { part.warns_of_all() }
  claim all.warns_of_all()
}

proof fn multiplying_pair_shares_code(known: Catalog, a: Int, b: Int) {
  claim if multiply_each_other(known, a, b) { known.values[a].shares_code(known.values[b]) }
}

proof fn siblings_have_no_order(all: Findings, known: Catalog) {
  require every a in all.links {
    every b in all.links {
      if are_siblings(a, b)
          and a.source < b.source
          and multiply_each_other(known, a.source, b.source) {
        all.warns_of(a.source, b.source)
      }
    }
  }

  claim every a in all.links {
    every b in all.links {
      if are_siblings(a, b) and multiply_each_other(known, a.source, b.source) {
        all.warns_of(a.source, b.source)
      }
    }
  }
}

proof fn sorting_keeps_warnings(unsorted: Findings, sorted: Findings) {
  require every join in unsorted.fan_outs { sorted.fan_outs.has(join) }
  claim every a: Int {
    every b: Int {
      if unsorted.warns_of(a, b) { sorted.warns_of(a, b) }
    }
  }
}
