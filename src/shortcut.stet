// Carries a CRC-32 over a text in 32 steps, however long the text is. Each bit of the checksum that
// comes before the text flips its own set of bits in the one that comes after, whatever the others
// are.
import crc

pub data Shortcut { from_zero: u32, flips: [u32; 32] }

pub spec fn Shortcut.is_for(self, text: [u8]) -> Bool {
  @from_zero == crc.crc32_of(0, text) and every bit in 0..32 {
    @flips[bit] == crc.crc32_of(u32(1) << bit, text) ^ @from_zero
  }
}

pub fn Shortcut.over(text: [u8]) -> Shortcut {
  claim result.is_for(text)

  from_zero = crc.crc32(0, text)
  var flips = [u32(0); 32]
  for bit in 0..32 { flips[bit] = crc.crc32(u32(1) << bit, text) ^ from_zero }
  Shortcut { from_zero, flips }
}

// Returns the checksum after the text, given the one before it.
pub fn Shortcut.after(self, before: u32) -> u32 {
  claim result == @after_bits(before, 32)

  var sum = @from_zero
  for bit in 0..32 {
    invariant sum == @after_bits(before, bit)

    sum ^= @flips[bit] * ((before >> bit) & 1)
  }

  sum
}

// ## Why it's right

// The sum once the lowest bits have made their flips.
pub spec fn Shortcut.after_bits(self, before: u32, bits: Int) -> u32 {
  decreases bits

  if bits <= 0 or bits > 32 { return @from_zero }
  earlier = @after_bits(before, bits - 1)
  if ((before >> (bits - 1)) & 1) == 1 { earlier ^ @flips[bits - 1] } else { earlier }
}

pub proof fn it_reads_the_text(shortcut: Shortcut, text: [u8], before: u32) {
  require shortcut.is_for(text)
  claim shortcut.after_bits(before, 32) == crc.crc32_of(before, text)

  so_far(shortcut, text, before, 32)
}

proof fn so_far(shortcut: Shortcut, text: [u8], before: u32, bits: Int) {
  require shortcut.is_for(text), 0 <= bits <= 32
  claim shortcut.after_bits(before, bits) == crc.crc32_of(low_bits(before, bits), text)
  decreases bits

  if bits > 0 {
    so_far(shortcut, text, before, bits - 1)
    one_more_bit(before, bits - 1)
    flips_add_up(low_bits(before, bits - 1), u32(1) << (bits - 1), text)
  }
}

spec fn low_bits(word: u32, count: Int) -> u32 {
  if count <= 0 { 0 } else if count >= 32 { word } else { word & ((u32(1) << count) - 1) }
}

proof fn one_more_bit(word: u32, bit: Int) {
  require 0 <= bit < 32
  claim low_bits(word, bit + 1)
    == if (word >> bit) & 1 == 1 {
      low_bits(word, bit) ^ (u32(1) << bit)
    } else {
      low_bits(word, bit)
    }
}

// The register after the text's first bytes, if the checksum before them was `sum`.
spec fn register(sum: u32, text: [u8], size: Int) -> u32 {
  require size <= text.size

  crc.Crc.register_after(~sum, 0xedb8_8320, text, size)
}

proof fn flips_add_up(one: u32, other: u32, text: [u8]) {
  claim crc.crc32_of(one ^ other, text)
    == crc.crc32_of(one, text) ^ (crc.crc32_of(other, text) ^ crc.crc32_of(0, text))

  registers_add_up(one, other, text, text.size)
}

proof fn adding_to_all(a: u32, b: u32, c: u32, byte: u32) {
  claim a ^ b ^ c ^ byte == (a ^ byte) ^ (b ^ byte) ^ (c ^ byte)
}

proof fn registers_add_up(one: u32, other: u32, text: [u8], size: Int) {
  require 0 <= size <= text.size
  claim register(one ^ other, text, size)
    == register(one, text, size) ^ register(other, text, size) ^ register(0, text, size)
  decreases size

  if size > 0 {
    registers_add_up(one, other, text, size - 1)
    adding_to_all(
      register(one, text, size - 1),
      register(other, text, size - 1),
      register(0, text, size - 1),
      u32(text[size - 1]),
    )
    first = register(one, text, size - 1) ^ u32(text[size - 1])
    second = register(other, text, size - 1) ^ u32(text[size - 1])
    third = register(0, text, size - 1) ^ u32(text[size - 1])
    prove register(one, text, size) == crc.Crc.shift_bits(first, 0xedb8_8320, 8)
    prove register(other, text, size) == crc.Crc.shift_bits(second, 0xedb8_8320, 8)
    prove register(0, text, size) == crc.Crc.shift_bits(third, 0xedb8_8320, 8)
    prove register(one ^ other, text, size)
      == crc.Crc.shift_bits(first ^ second ^ third, 0xedb8_8320, 8)

    // This is the heart of it: shifting an xor gives the xor of the shifted values.
    crc.shift_bits_xor(first, second, 0xedb8_8320, 8)
    crc.shift_bits_xor(first ^ second, third, 0xedb8_8320, 8)
  }
}

test "a shortcut gives the checksum that reading the text does" (before: u32, text: Text) {
  expect Shortcut.over(text).after(before) == crc.crc32(before, text)
}
