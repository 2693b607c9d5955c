// The margins of the few cells that are *watched*, and which of those cells are flagged.
//
// A block has up to 64 cells of a row, with a bit for each in its masks. Its watched cells' margins
// are next to each other, in the order of their bits.
import masks { Lane64 }
import ./scan { bits_below, rank, set_bits, span, with_bit }

pub data Block {
  // The cells that the detector flags in the original, and the watched ones that it would flag now.
  flagged: u64 = 0,
  flagged_now: u64 = 0,
  watched: u64 = 0,
  // Where the watched cells' margins begin.
  first_margin: Size = 0,
  // The room that its other cells have left.
  room: Int = 0,
}

pub inline fn Block.wrong(self) -> u64 {
  claim every k in 0..span {
    has_bit(result, k) == (has_bit(@flagged, k) != has_bit(@flagged_now, k))
  }

  @flagged ^ @flagged_now
}

pub type Ledger { pub readonly blocks: List<Block>, margins: List<Int> = [] }
  claim every block in @blocks { block.is_in(@margins) }
  claim are_apart(@blocks)

// The margin of a watched cell.
pub spec fn Ledger.margin(self, index: Int, bit: Int) -> Int {
  opaque

  require 0 <= index < @blocks.size

  @blocks[index].margin(@margins, bit)
}

// Nothing about this block differs between the two.
pub spec fn Ledger.agrees(self, other: Ledger, index: Int) -> Bool {
  require 0 <= index < @blocks.size

  index < other.blocks.size and @blocks[index] == other.blocks[index] and every k in 0..span {
    if has_bit(@blocks[index].watched, k) { @margin(index, k) == other.margin(index, k) }
  }
}

// This block's margins are the last, so more can be added to them.
pub spec fn Ledger.is_open(self, index: Int) -> Bool {
  opaque
  0 <= index < @blocks.size
    and @blocks[index].end() == @margins.size
    and every other, block in @blocks {
      other == index or block.end() <= @blocks[index].first_margin
    }
}

// No cell is watched yet.
pub fn Ledger.new(flags: [u64]) -> Ledger {
  claim never panics
  claim result.blocks.size == flags.size
  claim every index, block in result.blocks { block.flagged == flags[index] }

  Ledger { blocks: flags.map(flagged => Block { flagged }) }
}

// Starts a block again, with no cells watched.
pub inline fn Ledger.reopen(edit self, index: Size, room: Int) {
  proved require index < @blocks.size
  claim never panics
  claim @blocks.size == (old @blocks).size and @is_open(index)
  claim @blocks[index].flagged == (old @blocks)[index].flagged
  claim @blocks[index].watched == 0 and @blocks[index].room == room
  claim every other in 0..@blocks.size { other == index or @agrees(old self, other) }

  @blocks[index] = Block { flagged: @blocks[index].flagged, first_margin: @margins.size, room }
}

// Watches a cell that's after all those that the block has.
pub inline fn Ledger.watch(edit self, index: Size, bit: Lane64, margin: Int) {
  spec before = (old @blocks)[index]

  proved require index < @blocks.size, @is_open(index)
  proved require every k in bit..span { not has_bit(@blocks[index].watched, k) }
  claim never panics
  claim @blocks.size == (old @blocks).size and @is_open(index)
  claim @blocks[index].flagged == before.flagged and @blocks[index].room == before.room
  claim every k in 0..span {
    has_bit(@blocks[index].watched, k) == (k == bit or has_bit(before.watched, k))
  }

  claim every k in 0..bit + 1 {
    @margin(index, k) == if k == bit { margin } else { (old self).margin(index, k) }
      or not has_bit(@blocks[index].watched, k)
  }

  claim every other in 0..@blocks.size { other == index or @agrees(old self, other) }

  edit open = @blocks[index]
  open.watched = with_bit(open.watched, bit, true)
  open.flagged_now = with_bit(open.flagged_now, bit, margin > 0)
  @margins.push(margin)
  proof last_bit_is_added((old @blocks)[index].watched, @blocks[index].watched, bit)
}

// Adds to the margin of each of these cells that's watched, and takes from the room of the others.
pub inline fn Ledger.add(edit self, index: Size, cells: u64, change: Int, room_used: Int) {
  spec before = (old @blocks)[index]

  proved require index < @blocks.size,
    change.abs() <= 1 << 53,
    0 <= room_used <= 1 << 32,
    @blocks[index].room >= -(1 << 62)
  proved require every k in 0..span {
    if has_bit(@blocks[index].watched, k) { @margin(index, k).abs() <= most_margin }
  }

  claim never panics
  claim @blocks.size == (old @blocks).size
  claim @blocks[index].flagged == before.flagged
    and @blocks[index].watched == before.watched
    and @blocks[index].room == before.room - room_used
  claim every k in 0..span {
    if has_bit(@blocks[index].watched, k) {
      @margin(index, k) == (old self).margin(index, k) + if has_bit(cells, k) { change } else { 0 }
    }
  }

  claim every other in 0..@blocks.size { other == index or @agrees(old self, other) }

  @blocks[index].room -= room_used
  @blocks[index].add(cells, change, edit @margins)
}

// A margin within this has space for any change to one cell.
pub const most_margin = 8 * 10.pow(18)

inline fn Block.add(edit self, cells: u64, change: Int, edit margins: [Int]) {
  proved require @is_in(margins), change.abs() <= 1 << 53
  proved require every k in 0..span {
    if has_bit(@watched, k) { @margin(margins, k).abs() <= most_margin }
  }

  claim never panics
  claim self == Block { ..old self, flagged_now: @flagged_now } and @is_in(margins)
  claim every k in 0..span {
    if has_bit(@watched, k) {
      @margin(margins, k) == @margin(old margins, k) + if has_bit(cells, k) { change } else { 0 }
    }
  }

  claim every i in 0..margins.size {
    @first_margin <= i < @end() or margins[i] == (old margins)[i]
  }

  for bit in set_bits(cells & @watched) {
    invariant self == Block { ..old self, flagged_now: @flagged_now } and @is_in(margins)
    invariant every k in 0..span {
      if has_bit(_rest.left, k) { has_bit(cells, k) and has_bit(@watched, k) }
    }

    invariant every k in 0..span {
      if has_bit(@watched, k) {
        @margin(margins, k)
          == @margin(old margins, k)
            + if has_bit(cells, k) and not has_bit(_rest.left, k) { change } else { 0 }
      }
    }

    proof {
      scan.rank_is_count(@watched, bit)
      scan.ranks_differ(@watched, bit)
    }

    edit margin = margins[@first_margin + (@watched & bits_below(bit)).count_ones()]
    @flagged_now = with_flip(@flagged_now, bit, (margin > 0) != (margin + change > 0))
    margin += change
  }
}

inline fn with_flip(mask: u64, bit: Lane64, flips: Bool) -> u64 {
  claim every k in 0..span {
    has_bit(result, k) == (has_bit(mask, k) != (k == bit and flips))
  }

  mask ^ (u64(flips) << bit)
}

// A cell is flagged now if it's watched, and its margin is positive.
pub proof fn flags_follow_margins(ledger: Ledger, index: Int) {
  require 0 <= index < ledger.blocks.size

  block = ledger.blocks[index]
  claim every k in 0..span {
    has_bit(block.flagged_now, k) == (has_bit(block.watched, k) and ledger.margin(index, k) > 0)
  }
}

spec fn Block.end(self) -> Int { @first_margin + rank(@watched, span) }

spec fn Block.margin(self, margins: [Int], bit: Int) -> Int {
  margins.get(@first_margin + rank(@watched, bit)) else 0
}

spec fn Block.is_in(self, margins: [Int]) -> Bool {
  @end() <= margins.size and every k in 0..span {
    has_bit(@flagged_now, k) == (has_bit(@watched, k) and @margin(margins, k) > 0)
  }
}

spec fn are_apart(blocks: [Block]) -> Bool {
  every a, first in blocks {
    every b, second in blocks {
      a == b or first.end() <= second.first_margin or second.end() <= first.first_margin
    }
  }
}

spec fn adds_last_bit(before: u64, after: u64, bit: Int) -> Bool {
  0 <= bit < span
    and (every k in bit..span { not has_bit(before, k) })
    and every k in 0..span { has_bit(after, k) == (k == bit or has_bit(before, k)) }
}

proof fn rank_after_adding(before: u64, after: u64, bit: Int, end: Int) {
  require adds_last_bit(before, after, bit), 0 <= end <= span
  decreases end
  claim rank(after, end) == rank(before, end) + Int(end > bit)
  claim if end >= bit { rank(before, end) == rank(before, bit) }

  if end > 0 { rank_after_adding(before, after, bit, end - 1) }
}

proof fn last_bit_is_added(before: u64, after: u64, bit: Int) {
  require adds_last_bit(before, after, bit)
  claim every k in 0..bit + 1 { rank(after, k) == rank(before, k) }
  claim rank(after, bit) == rank(before, span) and rank(after, span) == rank(before, span) + 1

  rank_after_adding(before, after, bit, span)
}
