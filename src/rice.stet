// Adaptive Rice codes, which give short codes to numbers near the size of recent ones.
//
// A number is split into its low k bits and the quotient above them, where k follows the recent
// mean. The code is as many 0 bits as the quotient, a 1 bit, and the low bits. If the quotient is
// 12 or more, it's twelve 0 bits, 5 bits for the number's width less one, and the number itself.
import cursor/low_bits

// The bits describe no grid of the given shape and scale.
pub data Malformed {}

pub const escape = 12

// Sixteen times a moving mean, in which each new number counts for a sixteenth.
pub type ScaledMean = Int where 0 <= it < 1 << 36

// The writer and the reader each keep a Model for each kind of number, and they stay in step.
pub data Model { scaled_mean: ScaledMean = 64 }

pub fn Model.write(edit self, edit writer: Writer, number: u32) {
  writer.put_each(1, _ => @next_code(number))
}

// Returns a number's code and its width, and learns the number.
pub inline fn Model.next_code(edit self, number: u32) -> (u64, Int) {
  code = code_of(number, @low_bits())
  @learn(number)
  code
}

pub inline fn Model.read(edit self, edit reader: Reader) -> u32 fails Malformed {
  number = u32.of(reader.code(@low_bits())) else fail Malformed {}
  @learn(number)
  number
}

inline fn Model.low_bits(self) -> Int { (@scaled_mean | 16).bit_width() - 5 }

// Returns a number's code with k low bits, and the code's width.
pub inline fn code_of(number: u32, k: Int) -> (u64, Int) {
  require 0 <= k <= 31

  quotient = Int(number) >> k
  if quotient < escape {
    return (u64(2 * low(number, k) + 1) << quotient, quotient + 1 + k)
  }

  width = number.bit_width()
  (u64((Int(number) << 5) | (width - 1)) << escape, escape + 5 + width)
}

// Appends bits to a list. Its first `at` bytes are done, and `count` more bits wait in `word`.
pub type Writer { out: List<u8>, at: Size, word: u64 = 0, count: Int = 0 } where 0 <= count < 8

pub fn Writer.append_to(take out: List<u8>) -> Writer { Writer { at: out.size, out } }

// Writes `count` fields of up to 56 bits, which `field` returns with their widths.
pub inline fn Writer.put_each(edit self, count: Size, field: fn(Size) -> (u64, Int)) {
  // Room is made for a batch at a time, since most fields are far narrower than that.
  for first in 0..count by 1024 {
    end = min(first + 1024, count)
    @out.grow_to(@at + 7 * (end - first) + 8, 0)
    edit out = @out[..]
    var at: Int = @at, word = @word, waiting: Int = @count
    for index in first..end {
      (bits, width) = field(index)
      word |= bits <<% waiting
      waiting += width
      low_bits.flush_bytes(edit out, edit at, edit word, edit waiting)
    }

    (@at, @word, @count) = (at, word, waiting)
  }
}

// Fills the last byte with 0s, and returns the list.
pub fn Writer.finish(take self) -> List<u8> {
  var out = take @out
  out.truncate(@at + Int(@count > 0))
  out
}

// Reads bits, and finds 0s after the last one. `buffer` was loaded from the bit `loaded_at`, and
// given a 1 at its top, which shows how far it has been shifted since.
pub type Reader { bytes: [u8], loaded_at: u64, buffer: u64 }

const marker = u64(1) << 63

// A load has at least 57 good bits, so a buffer under this has been shifted past them.
const least_buffer = marker >> 57

pub inline fn Reader.new(bytes: [u8]) -> Reader {
  Reader { bytes, loaded_at: 0, buffer: bytes.load_le64_padded() | marker }
}

// This wraps only after 2^64 bits.
inline fn Reader.position(self) -> u64 { @loaded_at +% u64(@buffer.leading_zeros()) }

// Every read loads more bits when it has to. Doing so sooner spares it a mispredicted branch.
pub inline fn Reader.refill(edit self) {
  @loaded_at = @position()
  at = Int(@loaded_at >> 3)
  var word = u64(0)
  if at + 8 <= @bytes.size {
    word = @bytes.load_le64(at)
  } else {
    for i in at..@bytes.size { word |= u64(@bytes[i]) << (8 * (i - at)) }
  }

  @buffer = (word >> Int(@loaded_at & 7)) | marker
}

pub inline fn Reader.is_past_end(self) -> Bool { @position() > u64(8 * @bytes.size) }

// Whether all that's left is the 0s that fill the last byte.
pub fn Reader.is_at_end(edit self) -> Bool {
  if @is_past_end() { return false }
  padding = 8 * @bytes.size - Int(@position())
  padding < 8 and @unsigned(padding) == 0
}

pub inline fn Reader.unsigned(edit self, count: Int) -> Int {
  require 0 <= count <= 32

  @refill()
  @take_bits(count)
}

// Reads a number that has k low bits.
pub inline fn Reader.code(edit self, k: Int) -> Int {
  require 0 <= k <= 31

  quotient = @buffer.trailing_zeros()
  if quotient < escape {
    rest = @buffer >> 1 >> quotient
    if rest >> k >= least_buffer {
      @buffer = rest
      return (quotient << k) | @take_bits(k)
    }
  }

  @refill()
  zeros = @buffer.trailing_zeros()
  if zeros < escape {
    @buffer >>= zeros + 1
    return (zeros << k) | @take_bits(k)
  }

  @buffer >>= escape
  width = @take_bits(5) + 1
  @take_bits(width)
}

inline fn Reader.take_bits(edit self, count: Int) -> Int {
  require 0 <= count <= 32

  number = low(@buffer, count)
  @buffer >>= count
  number
}

inline fn low(bits: u64, count: Int) -> Int {
  require 0 <= count <= 32

  Int(bits & ((u64(1) << count) - 1))
}

inline fn Model.learn(edit self, number: u32) {
  @scaled_mean = @scaled_mean - (@scaled_mean >> 4) + number
}

// Guesses an echo's level less one, from the sum of the level before it and the one a row above.
pub inline fn guess_from(sum: Int) -> u16 { u16(max(sum / 2 - 1, 0)) }

// Numbers the values from 0 up by their distance from a guess: the guess, one less, one more and so
// on. Once those below have run out, each value stands for itself.
pub inline fn fold(value: u16, guess: u16) -> u32 {
  claim unfold(result, guess) == value

  difference = Int(value) - Int(guess)
  if difference > guess { return value }
  u32(if difference < 0 { -2 * difference - 1 } else { 2 * difference })
}

pub inline fn unfold(code: u32, guess: u16) -> u32 {
  if code > 2 * Int(guess) { return code }
  if code % 2 == 1 { guess - (code + 1) / 2 } else { guess + code / 2 }
}
