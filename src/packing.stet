// Packs a book into fragments to send back. Each text has its own encoding, so a letter such as ɛ
// only narrows the one that it's in.
import unicode
import ./book { Book }
import ./fragment { checksum_size, Fragment, header_size, max_parts, Piece, Reference }
import ./sms { Sms, Width }

// Returns none if the book can't be sent without splitting a letter. That takes a letter with
// dozens of marks, or a book of the greatest length that the phone cut inside its letters.
pub fn pack(book: Book, reference: Reference) -> List<Sms>? {
  // A letter is what a person sees as one, so ɔ stays with its tone mark.
  letters = unicode.graphemes(book.text).list()
  ends = try cut(letters.map(letter => sms.width(letter)))
  count = try fragment.PartNumber.of(ends.size)

  var messages = List<Sms>(), start = 0
  for index, end in ends {
    part = index + 1
    checksum: u32? = if part == count { book.checksum } else { none }
    piece = Piece { body: letters[start..end].join(""), checksum }
    text = Fragment { reference, part, count, piece }.write()
    messages.push(Sms.checked(text) else panic("`cut` left room for the header and checksum"))
    start = end
  }

  messages
}

// Returns where each text ends, or none if some letter fits in no text. Each takes as many letters
// as it can, and the last may have only the checksum.
fn cut(widths: [Width]) -> List<Size>? {
  var ends = List<Size>(), start: Size = 0
  while reach(widths, start, header_size + checksum_size) < widths.size {
    end = reach(widths, start, header_size)
    if end == start { return none }
    ends.push(end)
    start = end
  }

  ends.push(widths.size)
  ends
}

// Returns the end of the longest run of letters from `start` that fits beside some hex digits.
fn reach(widths: [Width], start: Size, digits: Size) -> Size {
  var used = Width { septets: digits, units: digits }
  for at in start..widths.size {
    used = Width {
      septets: used.septets + widths[at].septets,
      units: used.units + widths[at].units,
    }

    if not used.fits() { return at }
  }

  widths.size
}
