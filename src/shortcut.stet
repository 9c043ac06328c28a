// Carries a CRC-32 over a text in 32 steps, however long the text is. Each bit of the checksum that
// comes before the text flips its own set of bits in the one that comes after, whatever the others
// are.
import crc

pub data Shortcut { from_zero: u32, flips: [u32; 32] }

pub spec fn Shortcut.is_for(self, text: [u8]) -> Bool {
  @from_zero == crc.crc32_of(0, text) and every bit in 0..32 {
    @flips[bit] == crc.crc32_of(u32(1) << bit, text) ^ @from_zero
  }
}

pub fn Shortcut.over(text: [u8]) -> Shortcut {
  claim result.is_for(text)

  from_zero = crc.crc32(0, text)
  var flips = [u32(0); 32]
  for bit in 0..32 { flips[bit] = crc.crc32(u32(1) << bit, text) ^ from_zero }
  Shortcut { from_zero, flips }
}

// Returns the checksum after the text, given the one before it.
pub fn Shortcut.after(self, before: u32) -> u32 {
  claim every text: List<u8> {
    if @is_for(text) { result == crc.crc32_of(before, text) }
  }

  var sum = @from_zero
  for bit in 0..32 { sum ^= @flips[bit] * ((before >> bit) & 1) }
  sum
}

test "a shortcut gives the checksum that reading the text does" (before: u32, text: Text) {
  expect Shortcut.over(text).after(before) == crc.crc32(before, text)
}
