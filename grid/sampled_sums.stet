// The running sums of a list of weights, packed small, and each read in constant time.
//
// Every 64th sum is a sample, and is stored whole. Each of the 64 sums in a sample's block is
// stored as its excess over that sample, in as many bits as the block's largest excess needs. So
// nothing is rounded, a read adds up no weights, and one huge weight widens only its own block.

// This is the number of bits in a word, so a block of excesses that are n bits wide fills n words.
const block_size = 64

// A read always loads two words, even for a last block of width 0, which has none of its own.
const padding_words = 2

type Width = Int where 0 <= it < 64
type Sample { sum: Int, first_word: Size, width: Width }

pub type SampledSums { samples: List<Sample>, words: List<u64> }

// No weight may be negative, and their total has to fit in an Int.
pub fn SampledSums.of<T>(items: [T], weight_of: fn(T) -> Int) -> SampledSums {
  var sums = SampledSums { samples: [], words: [] }, sum = 0
  sums.samples.reserve(items.size / block_size + 1)

  // The range is inclusive so that the sum of all the weights has a block too.
  for start in 0..=items.size by block_size {
    sample = sum
    var excesses = [u64(0); block_size]
    for offset in 0..block_size {
      excesses[offset] = u64(sum - sample)
      if start + offset < items.size { sum += weight_of(items[start + offset]) }
    }

    sums.push_block(sample, excesses)
  }

  sums.words.grow_by(padding_words, 0)
  sums.words.shrink_to_fit()
  sums
}

fn SampledSums.push_block(edit self, sample: Int, excesses: [u64; block_size]) {
  // The excesses never fall, so the last is the largest.
  width: Width = excesses[block_size - 1].bit_width()
  @samples.push(Sample { sum: sample, first_word: @words.size, width })

  var pending = u64(0), pending_bits = 0
  for excess in excesses {
    pending |= excess <<% pending_bits
    pending_bits += width
    if pending_bits >= 64 {
      @words.push(pending)
      pending_bits -= 64
      pending = excess >> (width - pending_bits)
    }
  }
}

// The position may be anything from 0 to the number of weights, inclusive.
pub inline fn SampledSums.sum_before(self, position: Size) -> Int {
  sample = @samples[position / block_size]
  first_bit = (position % block_size) * sample.width
  word = sample.first_word + first_bit / 64
  shift = first_bit % 64

  // The second word is shifted in two steps, since one shift can't be by 64.
  bits = (@words[word] >> shift) | ((@words[word + 1] <<% 1) <<% (63 - shift))
  sample.sum + Int(bits & ((u64(1) << sample.width) - 1))
}

pub fn SampledSums.memory_bytes(self) -> Int { 24 * @samples.size + 8 * @words.size }
