// The format of a fragment, which is the same in both directions. It begins with the reference, the
// part number and the part count, as two hex digits each. Then comes a piece of the book. The last
// part ends with the CRC-32 of the whole book, as eight hex digits.
//
// An addition's pieces spell only what follows an earlier book, its base. Its last part begins with
// "+", and has the base's checksum before the whole book's.
import ./sms

pub const header_size = 6
pub const checksum_size = 8
const max_parts = 255

pub type Reference = u8
pub type PartNumber = Int where 1 <= it <= max_parts

// What a fragment says after its header. `base` is a checksum too.
pub data Piece { body: Text, checksum: u32? = none, base: u32? = none }

pub data Fragment { reference: Reference, part: PartNumber, count: PartNumber, piece: Piece }
  where part <= count
    and (piece.checksum is not none) == (part == count)
    and (piece.base is none or part == count)

// Returns how many places a last part takes besides its piece's body.
pub fn closing_overhead(base: u32?) -> Size {
  if base is none {
    header_size + checksum_size
  } else {
    "+".size + header_size + 2 * checksum_size
  }
}

pub fn parse(text: Str) -> Fragment? {
  unmarked = text.strip_prefix("+") else return parse_unmarked(text)
  closing = try parse_unmarked(unmarked)
  checksum = try closing.piece.checksum
  before = try parse_closing(closing.piece.body)
  Fragment { ..closing, piece: Piece { body: before.body, checksum, base: before.checksum } }
}

fn parse_unmarked(text: Str) -> Fragment? {
  reference = try Reference.of(try hex_number(text, 0, 2))
  part = try PartNumber.of(try hex_number(text, 2, 4))
  count = try PartNumber.of(try hex_number(text, 4, header_size))
  if part > count { return none }

  rest = text[header_size..]
  piece = if part == count { try parse_closing(rest) } else { Piece { body: rest } }
  Fragment { reference, part, count, piece }
}

fn parse_closing(text: Str) -> Piece? {
  body_size = text.size - checksum_size
  checksum = try u32.of(try hex_number(text, body_size, text.size))
  Piece { body: text[..body_size], checksum }
}

fn hex_number(text: Str, start: Int, end: Int) -> Int? {
  (try text.bytes.slice(start, end)).parse_digits(16)
}

pub fn Fragment.write(self) -> Text {
  base = @piece.base else return @write_unmarked()
  piece = Piece { ..@piece, body: "{@piece.body}{Int(base).hex(checksum_size)}", base: none }
  "+{Fragment { ..self, piece }.write_unmarked()}"
}

fn Fragment.write_unmarked(self) -> Text {
  header = "{Int(@reference).hex(2)}{@part.hex(2)}{@count.hex(2)}"
  closing: Text = if @piece.checksum is some(sum) { Int(sum).hex(checksum_size) } else { "" }
  "{header}{@piece.body}{closing}"
}

pub proof fn a_fragment_reads_back(fragment: Fragment) {
  claim parse(fragment.write()) == fragment

  if fragment.piece.base is some(base) {
    body = "{fragment.piece.body}{Int(base).hex(checksum_size)}"
    unmarked = Fragment { ..fragment, piece: Piece { ..fragment.piece, body, base: none } }
    an_unmarked_one_reads_back(unmarked)
    prove fragment.write().strip_prefix("+") == unmarked.write_unmarked()
    prove parse_closing(body) == Piece { body: fragment.piece.body, checksum: base }
  }
}

proof fn an_unmarked_one_reads_back(fragment: Fragment) {
  require fragment.piece.base is none
  claim parse_unmarked(fragment.write_unmarked()) == fragment
}

// The header and the checksums take one place for each digit, in either encoding. That's 6 for
// the header, 8 more for each checksum, and 1 for an addition's "+".
pub proof fn digits_are_narrow(fragment: Fragment) {
  spec digits = if fragment.part < fragment.count {
    6
  } else if fragment.piece.base is none {
    14
  } else {
    23
  }

  claim sms.width(fragment.write()).septets == digits + sms.width(fragment.piece.body).septets
  claim sms.width(fragment.write()).units == digits + sms.width(fragment.piece.body).units

  text = fragment.write()
  start = if fragment.piece.base is none { 6 } else { 7 }
  end = start + fragment.piece.body.size
  prove text.size == fragment.piece.body.size + digits
  prove sms.is_plain(text.bytes[..start]) and sms.is_plain(text.bytes[end..])
  sms.plain_is_narrow(text[..start])
  sms.plain_is_narrow(text[end..])
  sms.widths_add(text[..start], fragment.piece.body, text[..end])
  sms.widths_add(text[..end], text[end..], text)
}
