// The links between patterns: the free list, and the hash table's chains.
part of patterns

spec fn are_free(uses: [Use], first: u32, list: [u32]) -> Bool {
  first == (list.last() else 0)
    and (every i, number in list {
      0 < number < uses.size
        and uses[number].count == 0
        and uses[number].next == (list.get(i - 1) else 0)
    })
    and (every j in 0..list.size {
      every i in 0..j { list[i] != list[j] }
    })
    and every number in 1..uses.size {
      uses[number].count > 0 or any listed in list { listed == number }
    }
}

// Whether a number ends a chain, or is that of a pattern that's in use and below the limit.
spec fn is_link(uses: [Use], number: Int, limit: Int) -> Bool {
  number == 0 or (0 < number < min(limit, uses.size) and uses[number].count > 0)
}

// Of the patterns below the limit, chains only lead to those that are in use, and to none twice.
spec fn are_chained(uses: [Use], chains: [u32], limit: Int) -> Bool {
  0 < limit <= uses.size
    and uses[0].next == 0
    and (every first in chains { is_link(uses, first, limit) })
    and (every j in 0..chains.size {
      every i in 0..j { chains[i] == 0 or chains[i] != chains[j] }
    })
    and every a in 1..limit {
      if uses[a].count > 0 and uses[a].next != 0 {
        is_link(uses, uses[a].next, limit)
          and (every first in chains { first != uses[a].next })
          and every b in 1..limit { a == b or uses[b].count == 0 or uses[a].next != uses[b].next }
      }
    }
}

spec fn is_packing(pattern: Pattern, base: u16, marks: Marks, is_exact: Bool) -> Bool {
  stands_for(pattern, base, marks, is_exact) and every k in 0..block_size { base <= marks[k] }
}

spec fn Patterns.has_acquired(self, block: Block, base: u16, pattern: Pattern) -> Bool {
  if base >= no_distance { return block == empty_block }
  block.base == base and @users(block.pattern()) > 0 and @all.get(block.pattern()) == pattern
}
