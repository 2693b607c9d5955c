// Adaptive Rice codes, which give short codes to numbers near the size of recent ones.
//
// A number is split into its low k bits and the quotient above them, where k follows the recent
// mean. The code is as many 0 bits as the quotient, a 1 bit, and the low bits. If the quotient is
// 12 or more, it's twelve 0 bits, 5 bits for the number's width less one, and the number itself.
import cursor
import cursor/low_bits { Reader, Writer }

const escape = 12

// Sixteen times a moving mean, in which each new number counts for a sixteenth.
type ScaledMean = Int where 0 <= it < 1 << 36

// The writer and the reader each keep a Model for each kind of number, and they stay in step.
pub data Model { scaled_mean: ScaledMean = 64 }

pub inline fn Model.write(edit self, edit writer: Writer, number: u32) {
  k = @low_bits()
  quotient = Int(number) >> k
  if quotient < escape {
    writer.put(1 << quotient, quotient + 1)
    writer.put(number, k)
  } else {
    writer.put((number.bit_width() - 1) << escape, escape + 5)
    writer.put(number, number.bit_width())
  }

  @learn(number)
}

pub inline fn Model.read(edit self, edit reader: Reader) -> u32 fails cursor.Error {
  k = @low_bits()
  bits = reader.peek()
  quotient = bits.trailing_zeros()
  (number, size) = if quotient < escape {
    ((quotient << k) | low(bits >> (quotient + 1), k), quotient + 1 + k)
  } else {
    width = low(bits >> escape, 5) + 1
    (low(bits >> (escape + 5), width), escape + 5 + width)
  }

  reader.skip(size)
  result = u32.of(number) else fail cursor.Error { offset: reader.position / 8, kind: :too_large }
  @learn(result)
  result
}

inline fn low(bits: u64, count: Int) -> Int {
  require 0 <= count <= 32

  Int(bits & ((u64(1) << count) - 1))
}

inline fn Model.low_bits(self) -> Int { (@scaled_mean >> 5).bit_width() }

inline fn Model.learn(edit self, number: u32) {
  @scaled_mean = @scaled_mean - (@scaled_mean >> 4) + number
}

// Numbers the values from 0 up by their distance from a guess: the guess, one less, one more and so
// on. Once those below have run out, each value stands for itself.
pub inline fn fold(value: u16, guess: u16) -> u32 {
  claim unfold(result, guess) == value

  difference = Int(value) - Int(guess)
  if difference > guess { return value }
  u32(if difference < 0 { -2 * difference - 1 } else { 2 * difference })
}

pub inline fn unfold(code: u32, guess: u16) -> u32 {
  if code > 2 * Int(guess) { return code }
  if code % 2 == 1 { guess - (code + 1) / 2 } else { guess + code / 2 }
}
