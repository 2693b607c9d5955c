// Adaptive Rice codes, which give short codes to numbers near the size of recent ones.
//
// A number is split into its low k bits and the quotient above them, where k follows the recent
// mean. The code is as many 0 bits as the quotient, a 1 bit, and the low bits. If the quotient is
// 12 or more, it's twelve 0 bits, 5 bits for the number's width less one, and the number itself.
part proofs/rice

import cursor/low_bits { bit_at, word_at, word_matches, written_bit }

// The bits describe no grid of the given shape and scale.
pub data Malformed {}

pub const escape = 12

// Sixteen times a moving mean, in which each new number counts for a sixteenth.
pub type ScaledMean = Int where 0 <= it < 1 << 36

// The writer and the reader each keep a Model for each kind of number, and they stay in step.
pub data Model { scaled_mean: ScaledMean = 64 }

pub inline fn Model.write(edit self, edit writer: Writer, number: u32) {
  claim never panics
  claim writer.written == old writer.written + code_bits(number, low_bits_for(old @scaled_mean))
  claim writer.prefix == old writer.prefix and @scaled_mean == learned(old @scaled_mean, number)

  writer.put_code(number, @low_bits())
  @learn(number)
}

pub inline fn Model.read(edit self, edit reader: Reader) -> u32 fails Malformed {
  spec k = low_bits_for(old @scaled_mean)
  spec number = number_at(old reader.bytes, (old reader).at(), k)

  claim reader.bytes == old reader.bytes
  claim if (old reader).at() <= farthest and number < 1 << 32 {
    succeeds
      and result == number
      and reader.at() == code_end(reader.bytes, (old reader).at(), k)
      and @scaled_mean == learned(old @scaled_mean, result)
  }

  found = u32.of(reader.code(@low_bits())) else fail Malformed {}
  @learn(found)
  found
}

inline fn Model.low_bits(self) -> Int {
  claim result == low_bits_for(@scaled_mean)

  (@scaled_mean | 16).bit_width() - 5
}

// Returns a number's code with k low bits, and the code's width.
pub inline fn code_of(number: u32, k: Int) -> (u64, Int) {
  require 0 <= k <= 31
  claim never panics
  claim is_field(result.0, result.1) and result.1 >= 1

  quotient = Int(number) >> k
  if quotient < escape {
    return (u64(2 * low(number, k) + 1) << quotient, quotient + 1 + k)
  }

  width = number.bit_width()
  (u64((Int(number) << 5) | (width - 1)) << escape, escape + 5 + width)
}

// Appends bits to a list. Its first `at` bytes are done, and `count` more bits wait in `word`.
pub type Writer {
  out: List<u8>,
  at: Size,
  word: u64 = 0,
  count: Int = 0,
  // What the list had at first, and the bits since.
  pub readonly prefix: ProofOnly<List<u8>>,
  pub readonly written: ProofOnly<List<Bool>> = proof_only([]),
} where 0 <= count < 8
  claim is_written(@out, @at, @word, @count, @prefix, @written)

pub fn Writer.append_to(take out: List<u8>) -> Writer {
  claim result.prefix == out and result.written == []

  Writer { prefix: proof_only(out), at: out.size, out }
}

pub inline fn Writer.put_code(edit self, number: u32, k: Int) {
  require 0 <= k <= 31
  claim never panics
  claim @written == old @written + code_bits(number, k) and @prefix == old @prefix

  (code, width) = code_of(number, k)
  @put(code, width)
}

pub inline fn Writer.put(edit self, field: u64, width: Int) {
  proved require is_field(field, width)
  claim never panics
  claim @written == old @written + bits_of(field, width) and @prefix == old @prefix

  if @at + 8 > @out.size { @make_room(16) }
  var at: Int = @at, word = @word, waiting: Int = @count
  put_field(edit @out[..], edit at, edit word, edit waiting, field, width, @prefix, @written)
  (@at, @word, @count) = (at, word, waiting)
  @written = proof_only(@written + bits_of(field, width))
}

// The bits of the first few fields.
pub spec fn all_bits(fields: [u64], widths: [u64], count: Int) -> [Bool] {
  if count <= 0 { return [] }
  all_bits(fields, widths, count - 1)
    + bits_of(fields.get(count - 1) else 0, widths.get(count - 1) else 0)
}

// Does what `put` would for each field, with the writer's state in registers.
pub inline fn Writer.put_all(edit self, fields: [u64], widths: [u64]) {
  require widths.size == fields.size
  proved require fields.size <= 1 << 20, every i, field in fields { is_field(field, widths[i]) }
  claim never panics
  claim @written == old @written + all_bits(fields, widths, fields.size) and @prefix == old @prefix

  @make_room(fields.size)
  edit out = @out[..]
  var at: Int = @at, word = @word, waiting: Int = @count
  for i, field in fields {
    invariant is_written(out, at, word, waiting, @prefix, @written + all_bits(fields, widths, i))
    invariant at + 7 * (fields.size - i) + 8 <= out.size

    written: ProofOnly<List<Bool>> = proof_only(@written + all_bits(fields, widths, i))
    put_field(
      edit out,
      edit at,
      edit word,
      edit waiting,
      field,
      Int.wrap(widths[i]),
      @prefix,
      written,
    )
  }

  (@at, @word, @count) = (at, word, waiting)
  @written = proof_only(@written + all_bits(fields, widths, fields.size))
}

inline fn Writer.make_room(edit self, fields: Size) {
  proved require fields <= 1 << 20
  claim never panics
  claim @at + 7 * fields + 8 <= @out.size

  @out.grow_to(@at + 7 * fields + 8, 0)
  proof room_changes_nothing(old @out, @out, @at, @word, @count, @prefix, @written)
}

inline fn put_field(
  edit out: [u8],
  edit at: Int,
  edit word: u64,
  edit waiting: Int,
  field: u64,
  width: Int,
  prefix: ProofOnly<List<u8>>,
  written: ProofOnly<List<Bool>>,
) {
  proved require is_field(field, width),
    at + 8 <= out.size,
    is_written(out, at, word, waiting, prefix, written)
  claim never panics
  claim is_written(out, at, word, waiting, prefix, written + bits_of(field, width))
    and at <= old at + 7

  proof { fields_join(word, waiting, field, width) }

  word |= field <<% waiting
  waiting += width

  low_bits.flush_bytes(edit out, edit at, edit word, edit waiting)
}

// Fills the last byte with 0s, and returns the list.
pub fn Writer.finish(take self) -> List<u8> {
  claim never panics
  claim result.size >= @prefix.size
    and result[..@prefix.size] == @prefix
    and is_packed(result[@prefix.size..], @written)

  proof last_byte_is_padded(@out, @at, @word, @count, @prefix, @written)
  end = @at + Int(@count > 0)
  var out = take @out
  out.truncate(end)
  out
}

// Reads bits, and finds 0s after the last one. `buffer` was loaded from the bit `loaded_at`, and
// given a 1 at its top, which shows how far it has been shifted since.
pub type Reader { pub readonly bytes: [u8], loaded_at: u64, buffer: u64 }
  claim @buffer >= least_buffer and is_buffer(@buffer, @bytes, @loaded_at)

// How many bits have been read.
pub spec fn Reader.at(self) -> Int { @loaded_at + @buffer.leading_zeros() }

const marker = u64(1) << 63

// A load has at least 57 good bits, so a buffer under this has been shifted past them.
const least_buffer = marker >> 57

pub inline fn Reader.new(bytes: [u8]) -> Reader {
  claim result.bytes == bytes and result.at() == 0

  word = bytes.load_le64_padded()
  proof load_is_buffer(word, bytes, 0)
  Reader { bytes, loaded_at: 0, buffer: word | marker }
}

// This wraps only after 2^64 bits.
inline fn Reader.position(self) -> u64 { @loaded_at +% u64(@buffer.leading_zeros()) }

// Every read loads more bits when it has to. Doing so sooner spares it a mispredicted branch.
pub inline fn Reader.refill(edit self) {
  claim @bytes == old @bytes and @buffer.leading_zeros() == 0
  claim if (old self).at() <= farthest { @at() == (old self).at() }

  position = @position()
  word = word_from(@bytes, Int(position >> 3))
  proof load_is_buffer(word, @bytes, position)
  (@loaded_at, @buffer) = (position, (word >> Int(position & 7)) | marker)
}

inline fn word_from(bytes: [u8], at: Int) -> u64 {
  require 0 <= at < 1 << 61
  claim every k in 0..8 { u8.wrap(result >> (8 * k)) == (bytes.get(at + k) else 0) }

  if at + 8 <= bytes.size { return bytes.load_le64(at) }
  var word = u64(0)
  for i in at..bytes.size {
    invariant every k in 0..8 {
      u8.wrap(word >> (8 * k)) == if at + k < i { bytes.get(at + k) else 0 } else { 0 }
    }

    proof byte_is_placed(word, bytes[i], i - at)
    word |= u64(bytes[i]) << (8 * (i - at))
  }

  word
}

pub inline fn Reader.is_past_end(self) -> Bool {
  claim if @at() <= farthest { result == (@at() > 8 * @bytes.size) }

  @position() > u64(8 * @bytes.size)
}

// Reads the 0s that fill the last byte, and returns how many bytes have been read.
pub fn Reader.finish(edit self) -> Size fails Malformed {
  claim if is_padded(old @bytes, (old self).at()) {
    succeeds and result == (old self).at().ceil_div(8)
  }

  if @is_past_end() { fail Malformed {} }
  at = Int(@position())
  size = at.ceil_div(8)
  if @unsigned(8 * size - at) != 0 { fail Malformed {} }
  size
}

pub inline fn Reader.unsigned(edit self, count: Int) -> Int {
  require 0 <= count <= 32
  claim @bytes == old @bytes and 0 <= result < 1 << 32
  claim if (old self).at() <= farthest {
    result == field_at(@bytes, (old self).at(), count) and @at() == (old self).at() + count
  }

  @refill()
  proof if @at() <= farthest {
    buffer_is_word(@bytes, @at(), @buffer, 57)
    fields_agree(@buffer, word_at(@bytes, @at()), 57, 0, count)
  }

  number = low(@buffer, count)
  proof shift_keeps_buffer(@buffer, @bytes, @loaded_at, count)
  @buffer >>= count
  number
}

// Reads a number that has k low bits.
pub inline fn Reader.code(edit self, k: Int) -> Int {
  require 0 <= k <= 31
  claim @bytes == old @bytes and result >= 0
  claim if (old self).at() <= farthest {
    result == number_at(@bytes, (old self).at(), k)
      and @at() == code_end(@bytes, (old self).at(), k)
  }

  quotient = @buffer.trailing_zeros()
  if quotient < escape {
    rest = @buffer >> 1 >> quotient
    if rest >> k >= least_buffer {
      proof code_is_buffered(self, k)
      prove rest >> k == @buffer >> (quotient + 1 + k) and rest == @buffer >> (quotient + 1)
      @buffer = rest >> k
      return (quotient << k) | low(rest, k)
    }
  }

  @refill()
  proof code_is_buffered(self, k)
  (word, zeros) = (@buffer, @buffer.trailing_zeros())
  if zeros < escape {
    @buffer >>= zeros + 1 + k
    return (zeros << k) | low(word >> (zeros + 1), k)
  }

  width = low(word >> escape, 5) + 1
  @buffer >>= escape + 5 + width
  low(word >> (escape + 5), width)
}

inline fn low(bits: u64, count: Int) -> Int {
  require 0 <= count <= 32

  Int(bits & ((u64(1) << count) - 1))
}

inline fn Model.learn(edit self, number: u32) {
  @scaled_mean = @scaled_mean - (@scaled_mean >> 4) + number
}

// Guesses an echo's level less one, from the sum of the level before it and the one a row above.
pub inline fn guess_from(sum: Int) -> u16 {
  require 0 <= sum < 1 << 17
  claim never panics

  u16(max(sum / 2 - 1, 0))
}

// Numbers the values from 0 up by their distance from a guess: the guess, one less, one more and so
// on. Once those below have run out, each value stands for itself.
pub inline fn fold(value: u16, guess: u16) -> u32 {
  claim unfold(result, guess) == value

  difference = Int(value) - Int(guess)
  if difference > guess { return value }
  u32(if difference < 0 { -2 * difference - 1 } else { 2 * difference })
}

pub inline fn unfold(code: u32, guess: u16) -> u32 {
  if code > 2 * Int(guess) { return code }
  if code % 2 == 1 { guess - (code + 1) / 2 } else { guess + code / 2 }
}
