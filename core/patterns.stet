// The distances within one block of 8 by 8 cells, each pattern of which is only stored once.
//
// From all the goals that lie beyond the same doors, a room's distances differ only by a constant.
// So hundreds of fields share a few patterns for each block, which then stay in the cache.

part proofs/chains

import masks
import cpu/simd512

pub const block_side = 8
pub const block_size = block_side * block_side

// A block's distances in reading order. One that's `no_distance` or more stands for a wall, or a
// cell that wasn't measured.
pub type Marks = [u16; block_size]

pub const no_distance: u16 = 1 << 15

// How much farther each cell is than the block's nearest.
pub type Pattern = [u8; block_size]

pub const uncovered: u8 = 255

const empty_pattern: Pattern = [uncovered; block_size]

// A search only compares cells that are a few dozen steps apart, so it only needs their distances
// modulo this.
pub const modulus = 128

// A block's cells are at its base plus their entries in its pattern. The pattern's number is kept
// in halves, which makes a block 6 bytes.
pub type Block { low: u16, high: u16, pub readonly base: u16 }

pub const empty_block = Block { low: 0, high: 0, base: 0 }

pub inline fn Block.pattern(self) -> u32 { (u32(@high) << 16) | @low }

// Pattern 0 is the empty one, and is never counted or freed, so 0 also ends each chain.
pub type Patterns {
  pub readonly all: List<Pattern> = [empty_pattern],
  uses: List<Use> = [Use { hash: 0, count: 0, next: 0 }],
  // A hash table, with the first pattern of each chain. Its size is a power of two.
  chains: List<u32> = [0],
  first_free: u32 = 0,
  // The free patterns, of which the last is the first to be used again.
  free_list: ProofOnly<List<u32>> = proof_only([]),
  // These two are scratch space.
  wanted: List<Pattern> = [],
  hashes: List<u32> = [],
}
  claim @uses.size == @all.size and @all.first() == empty_pattern and @uses[0].count == 0
  // Each other pattern is either free or in use, and a search can only find one that's in use.
  claim are_free(@uses, @first_free, @free_list)
  claim are_chained(@uses, @chains, @uses.size)

pub spec fn Patterns.users(self, number: Int) -> Int { @uses.get(number)?.count else 0 }

// Whether every pattern that was in use still is, and is as it was.
pub spec fn Patterns.keeps_all_of(self, before: Patterns) -> Bool {
  every number in 0..before.all.size {
    @users(number) >= before.users(number)
      and (before.users(number) == 0 or @all.get(number) == before.all[number])
  }
}

// Whether a block reads back as the given marks, and its pattern is in use unless it's empty.
pub spec fn Patterns.stores(self, block: Block, marks: Marks, is_exact: Bool) -> Bool {
  block.pattern() < @all.size
    and (block.pattern() == 0 or @users(block.pattern()) > 0)
    and stands_for(@all[block.pattern()], block.base, marks, is_exact)
}

spec fn stands_for(pattern: Pattern, base: u16, marks: Marks, is_exact: Bool) -> Bool {
  every k in 0..64 {
    if marks[k] >= no_distance {
      pattern[k] == uncovered
    } else {
      pattern[k] != uncovered
        and (base + pattern[k]) % modulus == marks[k] % modulus
        and (base + pattern[k] == marks[k] or not is_exact)
    }
  }
}

data Use { hash: u32, count: u32, next: u32 }

pub fn Patterns.new() -> Patterns { Patterns {} }

// Adds a block to a list for each of the given marks. It has to be released when it's no longer
// needed. Returns false if any has cells too far apart to be exact, as in a long maze, and is only
// right modulo 128.
//
// Each stage is done for all of them before the next, so that their waits for memory
// overlap.
pub simd fn Patterns.pack(edit self, all_marks: [Marks], edit blocks: List<Block>) -> Bool {
  claim blocks.size == old blocks.size + all_marks.size and (old blocks).is_prefix_of(blocks)
  claim every index, marks in all_marks { @stores(blocks[old blocks.size + index], marks, result) }
  claim @keeps_all_of(old self)

  simd512.enable()
  first = blocks.size
  blocks.grow_by(all_marks.size, empty_block)
  is_exact = @find_wanted(all_marks, edit blocks[first..])
  for hash in @hashes[..all_marks.size] {
    likeliest = @chains[chain_of(@chains, hash)]
    @all.prefetch(likeliest)
    @uses.prefetch(likeliest)
  }

  @acquire_wanted(edit blocks[first..])
  is_exact
}

// Works out each block's base and the pattern that it needs, and returns whether all are exact.
inline fn Patterns.find_wanted(edit self, all_marks: [Marks], edit blocks: [Block]) -> Bool {
  require blocks.size == all_marks.size
  claim @wanted.size >= blocks.size
  claim every index, marks in all_marks {
    is_packing(@wanted[index], blocks[index].base, marks, result)
  }

  @wanted.grow_to(all_marks.size, empty_pattern)
  @hashes.grow_to(all_marks.size, 0)
  var is_exact = true
  for index, marks in all_marks {
    base = least(marks)
    var pattern = exact_pattern(marks, base)
    if has_dropped_any(pattern, marks) {
      (pattern, is_exact) = (inexact_pattern(marks, base), false)
    }

    @wanted[index] = pattern
    @hashes[index] = hash_of(pattern)
    blocks[index] = Block { low: 0, high: 0, base }
  }

  is_exact
}

inline fn least(marks: Marks) -> u16 {
  claim every k in 0..block_size { result <= marks[k] }

  var base = u16.max_value()
  for k in 0..block_size { base = min(base, marks[k]) }
  base
}

// A cell that's too far from the base comes out as uncovered.
inline fn exact_pattern(marks: Marks, base: u16) -> Pattern {
  claim every k in 0..block_size {
    if marks[k] >= no_distance {
      result[k] == uncovered
    } else {
      marks[k] < base or result[k] == min(marks[k] - base, uncovered)
    }
  }

  var pattern = empty_pattern
  for k in 0..block_size {
    pattern[k] = if marks[k] < no_distance {
      u8(min(marks[k] -% base, uncovered))
    } else {
      uncovered
    }
  }

  pattern
}

inline fn has_dropped_any(pattern: Pattern, marks: Marks) -> Bool {
  claim result or every k in 0..block_size { pattern[k] != uncovered or marks[k] >= no_distance }

  masks.bitmask_x64(k => (pattern[k] == uncovered) & (marks[k] < no_distance)) != 0
}

fn inexact_pattern(marks: Marks, base: u16) -> Pattern {
  claim stands_for(result, base, marks, false)

  var pattern = empty_pattern
  for k, mark in marks {
    if mark < no_distance { pattern[k] = u8((mark - base) % modulus) }
  }

  pattern
}

inline fn Patterns.acquire_wanted(edit self, edit blocks: [Block]) {
  proved require @wanted.size >= blocks.size
  claim every index, block in blocks {
    @has_acquired(block, (old blocks)[index].base, @wanted[index])
  }

  claim @keeps_all_of(old self)

  for index, edit block in blocks {
    if block.base >= no_distance {
      block = empty_block
      continue
    }

    number = @acquire(index)
    (block.low, block.high) = (u16.wrap(number), u16(number >> 16))
    prove block.pattern() == number
  }
}

// Returns the number of one of the wanted patterns.
inline fn Patterns.acquire(edit self, index: Size) -> u32 {
  claim @all.get(result) == @wanted[index] and @keeps_all_of(old self)
  claim every number: u32 {
    @users(number) == (old self).users(number) + Int(number == result)
  }

  hash = @hashes[index]
  var number = @chains[chain_of(@chains, hash)]
  while number != 0 {
    if is_same(@all[number], @wanted[index]) {
      @uses[number].count += 1
      return number
    }

    number = @uses[number].next
  }

  @add(@wanted[index], hash)
}

inline fn is_same(a: Pattern, b: Pattern) -> Bool {
  claim result == (a == b)

  masks.bitmask_x64(k => a[k] != b[k]) == 0
}

const multipliers: [u32; 16] = [
  0x9e37_79b1, 0x85eb_ca77, 0xc2b2_ae3d, 0x27d4_eb2f, 0x1656_67b1, 0xcc9e_2d51, 0x1b87_3593,
  0xe654_6b65, 0x7feb_352d, 0x846c_a68b, 0x2c1b_3c6d, 0x297a_2d39, 0xed5a_d4bb, 0xac4c_1b51,
  0x3184_8bab, 0xd35a_2d97,
]

inline fn hash_of(pattern: Pattern) -> u32 {
  var words = [u32(0); 16], sum: u32 = 0
  for k in 0..16 { words[k] = pattern.load_le32(4 * k) *% multipliers[k] }
  for k in 0..16 { sum = sum +% (words[k] ^ (words[k] >> 15)) }
  sum *% multipliers[0]
}

inline fn chain_of(chains: [u32], hash: u32) -> Int { Int((u64(hash) *% u64(chains.size)) >> 32) }

fn Patterns.add(edit self, pattern: Pattern, hash: u32) -> u32 {
  claim @all.get(result) == pattern and @keeps_all_of(old self)
  claim every other: u32 {
    @users(other) == (old self).users(other) + Int(other == result)
  }

  if @first_free == 0 { @grow() }
  number = @first_free
  @first_free = @uses[number].next
  @free_list = proof_only(@free_list[..@free_list.size - 1])
  @all[number] = pattern
  chain = chain_of(@chains, hash)
  @uses[number] = Use { hash, count: 1, next: replace(edit @chains[chain], number) }
  number
}

// Adds a free pattern. It's only called when there are none, so all the others are in the table.
fn Patterns.grow(edit self) {
  proved require @first_free == 0
  claim @first_free != 0 and @all == old @all + [empty_pattern]
  claim every number: Int { @users(number) == (old self).users(number) }

  if 4 * @all.size > @chains.size { @chains = chained(edit @uses, 2 * @chains.size) }
  @first_free = u32(@all.size)
  @free_list = proof_only([@first_free])
  @all.push(empty_pattern)
  @uses.push(Use { hash: 0, count: 0, next: 0 })
}

// Links every pattern into a new table.
fn chained(edit uses: [Use], size: Size) -> List<u32> {
  proved require every number in 1..uses.size { uses[number].count > 0 }
  proved require uses.first()?.next == 0
  claim are_chained(uses, result, uses.size)
  claim every number, use in uses { use.count == (old uses)[number].count }

  var chains = List.filled(size, u32(0))
  for number in 1..uses.size {
    chain = chain_of(chains, uses[number].hash)
    uses[number].next = replace(edit chains[chain], u32(number))
  }

  chains
}

pub inline fn Patterns.release(edit self, block: Block) {
  claim @all == old @all
  claim every number in 1..@all.size {
    @users(number) == (old self).users(number) - Int(number == block.pattern())
  }

  if block.pattern() == 0 { return }
  if @uses[block.pattern()].count == 1 {
    @free(block.pattern())
  } else {
    @uses[block.pattern()].count -= 1
  }
}

fn Patterns.free(edit self, number: u32) {
  proved require @users(number) == 1
  claim every other: Int {
    @users(other) == (old self).users(other) - Int(other == number)
  }

  (chain, after) = (chain_of(@chains, @uses[number].hash), @uses[number].next)
  if @chains[chain] == number {
    @chains[chain] = after
  } else {
    before = @link_to(number, @chains[chain])
    @uses[before].next = after
  }

  @uses[number] = Use { hash: 0, count: 0, next: replace(edit @first_free, number) }
  @free_list = proof_only(@free_list + [number])
}

// Follows a chain to the pattern that comes before the given one.
inline fn Patterns.link_to(self, number: u32, first: u32) -> u32 {
  proved require first != number and is_link(@uses, first, @uses.size)
  claim result != number and is_link(@uses, result, @uses.size) and @uses[result].next == number

  var before = first
  while @uses[before].next != number { before = @uses[before].next }

  before
}
