// Damage beyond the one changed byte that's proved to be refused.
import radarcoder
import random
import ./forging { with_checksum }
import ./samples { any_snapshot }

test "a burst of up to four wrong bytes is refused" (seed: u64) {
  var rng = random.new(seed)
  snapshot = any_snapshot(edit rng, each(1, 2))
  for at in 0..snapshot.size - 3 {
    var bytes = copy snapshot
    bytes.store_le32(at, bytes.load_le32(at) ^ u32(1 + rng.below(0xffff_ffff)))
    expect radarcoder.decode(bytes) fails :not_a_snapshot | :unknown_version(_) | :bad_checksum
  }
}

test "cells that are cut short or run on are refused, even if the checksum agrees" (seed: u64) {
  var rng = random.new(seed)
  snapshot = any_snapshot(edit rng, each(1, 2))
  body = snapshot[..snapshot.size - 4]
  expect with_checksum(body.list()) == snapshot
  for _ in 0..10 {
    size = [body.size - 1, 23 + rng.below(body.size - 23)][rng.below(2)]
    expect radarcoder.decode(with_checksum(body[..size].list())) fails :malformed
  }

  for byte in [u8(0), 1, 255] {
    expect radarcoder.decode(with_checksum(body.list() + [byte])) fails :malformed
  }
}

test "two snapshots in a row aren't taken for one" (seed: u64) {
  var rng = random.new(seed)
  bytes = any_snapshot(edit rng, each(1, 2)) + any_snapshot(edit rng, each(1, 2))
  expect radarcoder.decode(bytes) fails :bad_checksum
}
