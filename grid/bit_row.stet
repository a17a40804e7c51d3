// A row of bits that counts the ones before any position in constant time.

const block_size = 64

// A block's bits and its count lie side by side, so that a lookup costs one cache miss.
type Block { bits: u64, ones_before: Size }

pub type BitRow { blocks: List<Block> }

// Makes a row with one bit for each item.
pub fn BitRow.of<T>(items: [T], is_one: fn(T) -> Bool) -> BitRow {
  var blocks = List<Block>(), ones: Size = 0
  blocks.reserve(items.size / block_size + 1)

  // The range is inclusive so that the position after the last bit has a block too.
  for start in 0..=items.size by block_size {
    var bits = u64(0)
    for offset, item in items[start..min(start + block_size, items.size)] {
      bits |= u64(Int(is_one(item))) << offset
    }

    blocks.push(Block { bits, ones_before: ones })
    ones += bits.count_ones()
  }

  BitRow { blocks }
}

// The position may be anything from 0 to the number of bits, inclusive.
pub inline fn BitRow.ones_before(self, position: Size) -> Int {
  block = @blocks[position / block_size]
  earlier = (u64(1) << (position % block_size)) - 1
  block.ones_before + (block.bits & earlier).count_ones()
}

pub fn BitRow.memory_bytes(self) -> Int { 16 * @blocks.size }
