part of rice

// Why a number reads back as it was written.

// A reader that's this far in is past the end of any list, and nothing more is said of it.
pub const farthest = 1 << 60

// A field's bits, lowest first.
pub spec fn bits_of(field: u64, width: Int) -> [Bool] {
  opaque

  claim result.size == max(width, 0)
  claim every i in 0..result.size { result[i] == has_bit(field, i) }

  range_list(0, max(width, 0)).map(i => has_bit(field, i))
}

// The field has no bits past its width, and fits in a writer's word.
pub spec fn is_field(field: u64, width: Int) -> Bool { 0 <= width <= 56 and field >> width == 0 }

// How many low bits a model with this scaled mean uses.
pub spec fn low_bits_for(mean: ScaledMean) -> Int {
  claim 0 <= result <= 31

  (mean >> 5).bit_width()
}

pub spec fn learned(mean: ScaledMean, number: u32) -> ScaledMean { mean - mean / 16 + number }

pub spec fn code_bits(number: u32, k: Int) -> [Bool] {
  opaque

  require 0 <= k <= 31

  bits_of(code_of(number, k).0, code_of(number, k).1)
}

// The bytes have these bits at this position.
pub spec fn has_bits(bytes: [u8], at: Int, bits: [Bool]) -> Bool {
  opaque

  claim if result { 0 <= at and at + bits.size <= 8 * bytes.size }

  0 <= at
    and at + bits.size <= 8 * bytes.size
    and every i, bit in bits { bit_at(bytes, at + i) == Int(bit) }
}

// The bytes are these bits, and then 0s up to a byte.
pub spec fn is_packed(bytes: [u8], bits: [Bool]) -> Bool {
  has_bits(bytes, 0, bits) and is_padding(bytes, bits.size)
}

pub spec fn is_padding(bytes: [u8], at: Int) -> Bool {
  0 <= 8 * bytes.size - at < 8 and field_at(bytes, at, 8 * bytes.size - at) == 0
}

// There are 0s from this bit up to a byte, whatever comes after that.
pub spec fn is_padded(bytes: [u8], at: Int) -> Bool {
  at <= 8 * bytes.size and field_at(bytes, at, 8 * at.ceil_div(8) - at) == 0
}

// The number in some plain bits.
pub spec fn field_at(bytes: [u8], at: Int, width: Int) -> Int {
  opaque

  require 0 <= width <= 32
  claim 0 <= result < 1 << 32

  low(word_at(bytes, at), width)
}

// The number whose code begins a word, and the code's width.
spec fn code_in(word: u64, k: Int) -> (Int, Int) {
  require 0 <= k <= 31

  zeros = word.trailing_zeros()
  if zeros < escape {
    return ((zeros << k) | low(word >> (zeros + 1), k), zeros + 1 + k)
  }

  width = low(word >> escape, 5) + 1
  (low(word >> (escape + 5), width), escape + 5 + width)
}

// The number whose code is at a position, and where that code ends.
pub spec fn number_at(bytes: [u8], at: Int, k: Int) -> Int {
  opaque

  require 0 <= k <= 31
  claim result >= 0

  code_in(word_at(bytes, at), k).0
}

pub spec fn code_end(bytes: [u8], at: Int, k: Int) -> Int {
  opaque

  require 0 <= k <= 31
  claim at < result <= at + 49

  at + code_in(word_at(bytes, at), k).1
}

// The two words have the same low bits.
spec fn agree(a: u64, b: u64, width: Int) -> Bool {
  0 <= width < 64 and (a ^ b) & ((u64(1) << width) - 1) == 0
}

proof fn word_has_field(bytes: [u8], at: Int, field: u64, width: Int) {
  require is_field(field, width), has_bits(bytes, at, bits_of(field, width))
  claim agree(word_at(bytes, at), field, width)

  low_bits.word_at_matches(bytes, at)
  prove every i in 0..width { has_bit(word_at(bytes, at), i) == has_bit(field, i) }
}

pub proof fn field_reads_back(bytes: [u8], at: Int, field: u32, width: Int) {
  require width <= 32, is_field(field, width), has_bits(bytes, at, bits_of(field, width))
  claim field_at(bytes, at, width) == field

  word_has_field(bytes, at, field, width)
}

pub proof fn code_reads_back(bytes: [u8], at: Int, number: u32, k: Int) {
  require 0 <= k <= 31, has_bits(bytes, at, code_bits(number, k))
  claim number_at(bytes, at, k) == number
    and code_end(bytes, at, k) == at + code_bits(number, k).size

  word_has_field(bytes, at, code_of(number, k).0, code_of(number, k).1)
  word_has_code(word_at(bytes, at), number, k)
}

proof fn word_has_code(word: u64, number: u32, k: Int) {
  require 0 <= k <= 31, agree(word, code_of(number, k).0, code_of(number, k).1)
  claim code_in(word, k).0 == number and code_in(word, k).1 == code_of(number, k).1

  (code, width, quotient) = (code_of(number, k).0, code_of(number, k).1, Int(number) >> k)
  if quotient < escape {
    short_code_is_read(number, k, quotient)
  } else {
    long_code_is_read(number, number.bit_width())
  }

  code_is_short(code, word, width, k)
}

proof fn short_code_is_read(number: u32, k: Int, quotient: Int) {
  require 0 <= k <= 31, quotient == Int(number) >> k, quotient < escape

  code = u64(2 * low(number, k) + 1) << quotient
  claim code.trailing_zeros() == quotient and low(code >> (quotient + 1), k) == low(number, k)
  claim (quotient << k) | low(number, k) == number

  odd_number_shifts(u64(low(number, k)), quotient)
}

proof fn odd_number_shifts(half: u64, shift: Int) {
  require half < 1 << 32, 0 <= shift < escape

  code = u64(2 * half + 1) << shift
  claim code.trailing_zeros() == shift and code >> (shift + 1) == half
}

proof fn long_code_is_read(number: u32, width: Int) {
  require number >= 1, width == number.bit_width()

  code = u64((Int(number) << 5) | (width - 1)) << escape
  claim code.trailing_zeros() >= escape and low(code >> escape, 5) + 1 == width
  claim low(code >> (escape + 5), width) == number
}

// A code is the same in any word that has its bits.
proof fn code_is_short(buffer: u64, word: u64, good: Int, k: Int) {
  require 0 <= k <= 31, agree(buffer, word, good), code_in(buffer, k).1 <= good
  claim code_in(word, k) == code_in(buffer, k)

  zeros = buffer.trailing_zeros()
  zeros_agree(buffer, word, good)
  if zeros < escape {
    fields_agree(buffer, word, good, zeros + 1, k)
  } else {
    fields_agree(buffer, word, good, escape, 5)
    fields_agree(buffer, word, good, escape + 5, low(buffer >> escape, 5) + 1)
  }
}

proof fn zeros_agree(a: u64, b: u64, good: Int) {
  require agree(a, b, good)
  claim min(a.trailing_zeros(), good) == min(b.trailing_zeros(), good)
}

proof fn fields_agree(a: u64, b: u64, good: Int, at: Int, width: Int) {
  require agree(a, b, good), 0 <= at, 0 <= width <= 32, at + width <= good
  claim low(a >> at, width) == low(b >> at, width)

  prove agree(a >> at, b >> at, good - at)
  prove agree(a >> at, b >> at, width)
}

proof fn buffer_is_word(bytes: [u8], at: Int, buffer: u64, good: Int) {
  require 0 <= good < 64, word_matches(buffer, bytes, at, 0, good)
  claim agree(buffer, word_at(bytes, at), good)

  low_bits.word_at_matches(bytes, at)
}

// The buffer has the good bits that are left of its load.
spec fn is_buffer(buffer: u64, bytes: [u8], loaded_at: Int) -> Bool {
  opaque
  shifted = buffer.leading_zeros()
  loaded_at > 2 * farthest or word_matches(buffer, bytes, loaded_at + shifted, 0, 57 - shifted)
}

proof fn shift_keeps_buffer(buffer: u64, bytes: [u8], loaded_at: Int, count: Int) {
  require is_buffer(buffer, bytes, loaded_at), 0 <= count, buffer.leading_zeros() + count <= 57
  claim (buffer >> count).leading_zeros() == buffer.leading_zeros() + count
    and buffer >> count >= least_buffer
  claim is_buffer(buffer >> count, bytes, loaded_at)

  prove (buffer >> count).leading_zeros() == buffer.leading_zeros() + count
}

proof fn load_is_buffer(word: u64, bytes: [u8], at: Int) {
  require at >= 0, every k in 0..8 { u8.wrap(word >> (8 * k)) == (bytes.get(at / 8 + k) else 0) }

  buffer = (word >> (at % 8)) | marker
  claim is_buffer(buffer, bytes, at) and buffer.leading_zeros() == 0

  prove every i in 0..57 { Int(has_bit(buffer, i)) == bit_at(bytes, at + i) } by {
    bit_is_in_byte(word, at % 8, i)
    prove u8.wrap(word >> (8 * ((at % 8 + i) / 8))) == (bytes.get(at / 8 + (at % 8 + i) / 8) else 0)
  }
}

proof fn bit_is_in_byte(word: u64, skipped: Int, i: Int) {
  require 0 <= skipped < 8, 0 <= i < 57

  byte = u8.wrap(word >> (8 * ((skipped + i) / 8)))
  claim Int(has_bit((word >> skipped) | marker, i)) == Int(byte >> ((skipped + i) % 8)) % 2
}

// After the prefix, `out[..at]` and then the word have these bits. The word's low byte is stored
// too.
spec fn is_written(out: [u8], at: Int, word: u64, count: Int, prefix: [u8], bits: [Bool]) -> Bool {
  opaque

  claim if result {
    0 <= count < 8 and 0 <= at and at + Int(count > 0) <= out.size
  }

  0 <= count < 8
    and word >> count == 0
    and prefix.size <= at
    and at + Int(count > 0) <= out.size
    and out[..prefix.size] == prefix
    and bits.size == 8 * (at - prefix.size) + count
    and (count == 0 or out[at] == u8.wrap(word))
    and every i, bit in bits { written_bit(out, at, word, 8 * prefix.size + i) == Int(bit) }
}

proof fn room_changes_nothing(
  out: [u8],
  longer: [u8],
  at: Int,
  word: u64,
  count: Int,
  prefix: [u8],
  bits: [Bool],
) {
  require is_written(out, at, word, count, prefix, bits),
    longer.size >= out.size,
    longer[..out.size] == out
  claim is_written(longer, at, word, count, prefix, bits)
}

// A field may go on top of the bits that are waiting.
pub proof fn fields_join(first: u64, first_width: Int, second: u64, second_width: Int) {
  require 0 <= first_width, 0 <= second_width, first_width + second_width < 64
  require first >> first_width == 0, second >> second_width == 0

  joined = first | (second <<% first_width)
  claim joined >> (first_width + second_width) == 0
  claim every i in 0..64 {
    has_bit(joined, i)
      == if i < first_width { has_bit(first, i) } else { has_bit(second, i - first_width) }
  }
}

proof fn last_byte_is_padded(
  out: [u8],
  at: Int,
  word: u64,
  count: Int,
  prefix: [u8],
  bits: [Bool],
) {
  require is_written(out, at, word, count, prefix, bits)

  end = at + Int(count > 0)
  claim prefix.size <= end
    and out[..prefix.size] == prefix
    and is_packed(out[prefix.size..end], bits)

  unfold is_written(out, at, word, count, prefix, bits)
  bytes = out[prefix.size..end]

  padding = 8 * bytes.size - bits.size

  field_reads_back(bytes, bits.size, 0, padding)
}

// A code that's all among the buffer's good bits is the one in the bytes.
proof fn code_is_buffered(reader: Reader, k: Int) {
  (buffer, bytes, at) = (reader.buffer, reader.bytes, reader.at())

  require 0 <= k <= 31, buffer.leading_zeros() + code_in(buffer, k).1 <= 57

  (number, width) = (code_in(buffer, k).0, code_in(buffer, k).1)
  claim (buffer >> width).leading_zeros() == buffer.leading_zeros() + width
    and buffer >> width >= least_buffer
  claim is_buffer(buffer >> width, bytes, reader.loaded_at)
  claim if at <= farthest {
    number_at(bytes, at, k) == number and code_end(bytes, at, k) == at + width
  }

  shift_keeps_buffer(buffer, bytes, reader.loaded_at, width)
  if at <= farthest {
    buffer_is_word(bytes, at, buffer, 57 - buffer.leading_zeros())
    code_is_short(buffer, word_at(bytes, at), 57 - buffer.leading_zeros(), k)
  }
}

proof fn byte_is_placed(word: u64, byte: u8, place: Int) {
  require 0 <= place < 8
  claim every k in 0..8 {
    u8.wrap((word | (u64(byte) << (8 * place))) >> (8 * k))
      == u8.wrap(word >> (8 * k)) | (if k == place { byte } else { 0 })
  }
}

// The longer bytes begin with the others.
pub spec fn is_prefix(bytes: [u8], longer: [u8]) -> Bool {
  opaque

  claim if result { bytes.size <= longer.size }

  bytes.size <= longer.size and longer[..bytes.size] == bytes
}

proof fn words_ignore_rest(bytes: [u8], longer: [u8], at: Int, width: Int) {
  require is_prefix(bytes, longer), 0 <= width < 64, at + width <= 8 * bytes.size
  claim agree(word_at(bytes, at), word_at(longer, at), width)

  low_bits.word_at_matches(bytes, at)
  prove every i in 0..width {
    has_bit(word_at(bytes, at), i) == has_bit(word_at(longer, at), i)
  }
}

pub proof fn field_ignores_rest(bytes: [u8], longer: [u8], at: Int, width: Int) {
  require is_prefix(bytes, longer), 0 <= width <= 32, at + width <= 8 * bytes.size
  claim field_at(longer, at, width) == field_at(bytes, at, width)

  words_ignore_rest(bytes, longer, at, width)
}

pub proof fn code_ignores_rest(bytes: [u8], longer: [u8], at: Int, k: Int) {
  require is_prefix(bytes, longer), 0 <= k <= 31, code_end(bytes, at, k) <= 8 * bytes.size
  claim number_at(longer, at, k) == number_at(bytes, at, k)
    and code_end(longer, at, k) == code_end(bytes, at, k)

  width = code_end(bytes, at, k) - at
  words_ignore_rest(bytes, longer, at, width)
  code_is_short(word_at(bytes, at), word_at(longer, at), width, k)
}
