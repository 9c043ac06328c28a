// Packs a book into fragments to send back. Each text has its own encoding, so a letter such as ɛ
// only narrows the one that it's in.
import unicode
import ./book { Book }
import ./fragment { checksum_size, Fragment, header_size, PartNumber, Piece, Reference }
import ./sms { Sms, Width }

// Returns none if the book can't be sent without splitting a letter. That takes a letter with
// dozens of marks, or a book of the greatest length that the phone cut inside its letters.
pub fn pack(book: Book, reference: Reference) -> List<Sms>? {
  // A letter is what a person sees as one, so ɔ stays with its tone mark.
  letters = unicode.graphemes(book.text).list()
  ends = try cut(letters.map(letter => sms.width(letter)))
  count = try PartNumber.of(ends.size)

  var messages = List<Sms>(), start = 0
  for index, end in ends {
    part = index + 1
    checksum: u32? = if part == count { book.checksum } else { none }
    piece = Piece { body: letters[start..end].join(""), checksum }
    text = Fragment { reference, part, count, piece }.write()
    messages.push(Sms.checked(text) else panic("`cut` left room for the header and checksum"))
    start = end
  }

  messages
}

// Returns where each text ends, or none if some letter fits in no text. Each takes as many letters
// as it can, and the last may have only the checksum.
fn cut(widths: [Width]) -> List<Size>? {
  claim if result is some(ends) { is_cutting(widths, ends) }

  // If the letters can be cut at all, then they are, and into no more texts.
  claim every other: List<Int> {
    if is_cutting(widths, other) { result is some(ends) and ends.size <= other.size }
  }

  var ends = List<Size>(), start: Size = 0
  while reach(widths, start, header_size + checksum_size) < widths.size {
    invariant start == start_of(ends, ends.size) and start <= widths.size
    invariant every i, end in ends { fit(widths, start_of(ends, i), end, 6) }
    invariant every other: List<Int> {
      if is_cutting(widths, other) {
        ends.size < other.size and start_of(other, ends.size) <= start
      }
    }

    end = reach(widths, start, header_size)
    if end == start {
      prove every other: List<Int> { not is_cutting(widths, other) } by {
        no_text_passes(widths, other, start, other.size)
      }

      return none
    }

    ends.push(end)
    start = end
  }

  ends.push(widths.size)
  ends
}

// Returns the end of the longest run of letters from `start` that fits beside some hex digits.
fn reach(widths: [Width], start: Size, digits: Size) -> Size {
  require start <= widths.size and digits <= sms.max_units
  claim fit(widths, start, result, digits)
  claim every from in 0..=start {
    every to in result + 1..=widths.size { not fit(widths, from, to, digits) }
  }

  var used = Width { septets: digits, units: digits }
  for at in start..widths.size {
    invariant used.septets == digits + widths[start..at].sum(width => width.septets)
    invariant used.units == digits + widths[start..at].sum(width => width.units)

    used = Width {
      septets: used.septets + widths[at].septets,
      units: used.units + widths[at].units,
    }

    if not used.fits() { return at }
  }

  widths.size
}

// ## The rules for a cutting

// Whether these letters fit in one text beside some hex digits.
spec fn fit(widths: [Width], start: Int, end: Int, digits: Int) -> Bool {
  0 <= start <= end <= widths.size
    and (digits + widths[start..end].sum(width => width.septets) <= 160
      or digits + widths[start..end].sum(width => width.units) <= 70)
}

spec fn start_of(ends: [Int], index: Int) -> Int {
  if 1 <= index <= ends.size { ends[index - 1] } else { 0 }
}

// Whether the texts hold every letter once, with room for their headers and the closing checksum.
spec fn is_cutting(widths: [Width], ends: [Int]) -> Bool {
  ends.size >= 1 and ends[ends.size - 1] == widths.size and every i, end in ends {
    fit(widths, start_of(ends, i), end, if i == ends.size - 1 { 14 } else { 6 })
  }
}

// No cutting gets past a letter that fits in no text.
proof fn no_text_passes(widths: [Width], ends: [Int], letter: Int, count: Int) {
  require 0 <= letter and 0 <= count <= ends.size
  require every from in 0..=letter {
    every to in letter + 1..=widths.size { not fit(widths, from, to, 6) }
  }

  claim if is_cutting(widths, ends) { start_of(ends, count) <= letter }

  if count > 0 { no_text_passes(widths, ends, letter, count - 1) }
}
