fn written(numbers: [u32]) -> List<u8> {
  var writer = Writer.append_to([]), model = Model {}
  for number in numbers { model.write(edit writer, number) }
  writer.finish()
}

fn read_back(bytes: [u8], count: Size) -> List<u32> {
  var reader = Reader.new(bytes), model = Model {}
  numbers = List.filled_by(count, _ => model.read(edit reader))
  if reader.finish() != bytes.size { fail Malformed {} }
  numbers
}

test "codes, worked by hand" {
  // A new model has two low bits. Read these from the right.
  expect written([9]) == [0b01_100]
  expect written([48]) == [0, 0b0101_0000, 0b110000_0]
}

test "reading undoes writing" (numbers: List<u32>) {
  expect read_back(written(numbers), numbers.size) == numbers
}

test "the model follows the largest numbers, and comes back down" {
  numbers = List.filled(600, u32.max_value()) + List.filled(8000, u32(0))
  bytes = written(numbers)
  expect read_back(bytes, numbers.size) == numbers
  expect bytes.size < 600 * 5 + 2000
}

test "a code that's cut short or too large is refused" {
  expect read_back(written([1 << 31])[..6], 1) fails Malformed {}

  var reader = Reader.new([0, 4, 0, 0, 0, 0]), model = Model { scaled_mean: (1 << 36) - 1 }
  expect model.read(edit reader) fails Malformed {}
}

test "values near the guess get the smallest codes" {
  expect [u16(2), 1, 3, 0, 4, 5, 6].map(value => fold(value, 2)) == [0, 1, 2, 3, 4, 5, 6]
}

test "unfolding undoes folding" (value: u16, guess: u16) {
  expect unfold(fold(value, guess), guess) == value
}
