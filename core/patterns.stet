// The distances within one block of 8 by 8 cells, each pattern of which is only stored once.
//
// From all the goals that lie beyond the same doors, a room's distances differ only by a constant.
// So hundreds of fields share a few patterns for each block, which then stay in the cache.

import cpu/simd512

pub const block_side = 8
pub const block_size = block_side * block_side

// A block's distances in reading order. One that's `no_distance` or more stands for a wall, or a
// cell that wasn't measured.
pub type Marks = [u16; block_size]

pub const no_distance: u16 = 1 << 15

// How much farther each cell is than the block's nearest.
pub type Pattern = [u8; block_size]

pub const uncovered: u8 = 255

const empty_pattern: Pattern = [uncovered; block_size]

// A search only compares cells that are a few dozen steps apart, so it only needs their distances
// modulo this.
pub const modulus = 128

// A block's cells are at its base plus their entries in its pattern. The pattern's number is kept
// in halves, which makes a block 6 bytes.
pub type Block { low: u16, high: u16, pub readonly base: u16 }

pub const empty_block = Block { low: 0, high: 0, base: 0 }

pub inline fn Block.pattern(self) -> u32 { (u32(@high) << 16) | @low }

// Pattern 0 is the empty one, and is never counted or freed, so 0 also ends each chain.
pub type Patterns {
  pub readonly all: List<Pattern> = [empty_pattern],
  uses: List<Use> = [Use { hash: 0, count: 0, next: 0 }],
  // A hash table, with the first pattern of each chain. Its size is a power of two.
  chains: List<u32> = [0],
  first_free: u32 = 0,
  // These two are scratch space.
  wanted: List<Pattern> = [],
  hashes: List<u32> = [],
}

data Use { hash: u32, count: u32, next: u32 }

pub fn Patterns.new() -> Patterns { Patterns {} }

// Adds a block to a list for each of the given marks. It has to be released when it's no longer
// needed. Returns false if any has cells too far apart to be exact, as in a long maze, and is only
// right modulo 128.
//
// Each stage is done for all of them before the next, so that their waits for memory
// overlap.
pub simd fn Patterns.pack(edit self, all_marks: [Marks], edit blocks: List<Block>) -> Bool {
  simd512.enable()
  @wanted.grow_to(all_marks.size, empty_pattern)
  @hashes.grow_to(all_marks.size, 0)
  first = blocks.size
  var is_exact = true
  blocks.grow_by(all_marks.size, empty_block)
  for index, marks in all_marks {
    var base = u16.max_value(), pattern = empty_pattern, too_far: u64 = 0
    for k in 0..block_size { base = min(base, marks[k]) }
    for k in 0..block_size {
      pattern[k] = if marks[k] < no_distance {
        u8(min(marks[k] -% base, uncovered))
      } else {
        uncovered
      }
    }

    for k in 0..block_size {
      too_far |= if (pattern[k] == uncovered) & (marks[k] < no_distance) { u64(1) << k } else { 0 }
    }

    if too_far != 0 { (pattern, is_exact) = (inexact_pattern(marks, base), false) }
    @wanted[index] = pattern
    @hashes[index] = hash_of(pattern)
    blocks[first + index] = Block { low: 0, high: 0, base }
  }

  for hash in @hashes[..all_marks.size] {
    likeliest = @chains[@chain_of(hash)]
    @all.prefetch(likeliest)
    @uses.prefetch(likeliest)
  }

  for index, edit block in blocks[first..] {
    if block.base >= no_distance {
      block = empty_block
      continue
    }

    number = @acquire(index)
    (block.low, block.high) = (u16.wrap(number), u16(number >> 16))
  }

  is_exact
}

fn inexact_pattern(marks: Marks, base: u16) -> Pattern {
  var pattern = empty_pattern
  for k, mark in marks {
    if mark < no_distance { pattern[k] = u8((mark - base) % modulus) }
  }

  pattern
}

// Returns the number of one of the wanted patterns.
inline fn Patterns.acquire(edit self, index: Size) -> u32 {
  hash = @hashes[index]
  var number = @chains[@chain_of(hash)]
  while number != 0 {
    edit use = @uses[number]
    if is_same(@all[number], @wanted[index]) {
      use.count += 1
      return number
    }

    number = use.next
  }

  @add(@wanted[index], hash)
}

inline fn is_same(a: Pattern, b: Pattern) -> Bool {
  var differences: u64 = 0
  for k in 0..block_size {
    differences |= if a[k] != b[k] { u64(1) << k } else { 0 }
  }

  differences == 0
}

const multipliers: [u32; 16] = [
  0x9e37_79b1, 0x85eb_ca77, 0xc2b2_ae3d, 0x27d4_eb2f, 0x1656_67b1, 0xcc9e_2d51, 0x1b87_3593,
  0xe654_6b65, 0x7feb_352d, 0x846c_a68b, 0x2c1b_3c6d, 0x297a_2d39, 0xed5a_d4bb, 0xac4c_1b51,
  0x3184_8bab, 0xd35a_2d97,
]

inline fn hash_of(pattern: Pattern) -> u32 {
  var words = [u32(0); 16], sum: u32 = 0
  for k in 0..16 { words[k] = pattern.load_le32(4 * k) *% multipliers[k] }
  for k in 0..16 { sum = sum +% (words[k] ^ (words[k] >> 15)) }
  sum *% multipliers[0]
}

inline fn Patterns.chain_of(self, hash: u32) -> Int { Int((u64(hash) *% u64(@chains.size)) >> 32) }

fn Patterns.add(edit self, pattern: Pattern, hash: u32) -> u32 {
  if @first_free == 0 { @grow() }
  number = @first_free
  @first_free = @uses[number].next
  @all[number] = pattern
  @uses[number] = Use { hash, count: 1, next: 0 }
  @link(number)
  number
}

fn Patterns.link(edit self, number: u32) {
  chain = @chain_of(@uses[number].hash)
  @uses[number].next = replace(edit @chains[chain], number)
}

// Adds a free pattern. It's only called when there are none, so all the others are in the table.
fn Patterns.grow(edit self) {
  if 4 * @all.size > @chains.size {
    @chains = List.filled(2 * @chains.size, u32(0))
    for number in 1..@all.size { @link(u32(number)) }
  }

  @first_free = u32(@all.size)
  @all.push(empty_pattern)
  @uses.push(Use { hash: 0, count: 0, next: 0 })
}

pub inline fn Patterns.release(edit self, block: Block) {
  if block.pattern() == 0 { return }
  @uses[block.pattern()].count -= 1
  if @uses[block.pattern()].count == 0 { @free(block.pattern()) }
}

fn Patterns.free(edit self, number: u32) {
  after = replace(edit @uses[number].next, @first_free)
  @first_free = number
  chain = @chain_of(@uses[number].hash)
  var before = @chains[chain]
  if before == number {
    @chains[chain] = after
    return
  }

  while @uses[before].next != number { before = @uses[before].next }
  @uses[before].next = after
}
