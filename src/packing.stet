// Packs a book into fragments to send back. Each text has its own encoding, so a letter such as ɛ
// only narrows the one that it's in.
import unicode
import ./book { Book }
import ./fragment { checksum_size, Fragment, header_size, PartNumber, Piece, Reference }
import ./sms { Sms, Width }
import ./ways { bodies }

// Returns none if the book can't be sent without splitting a letter. That takes a letter with
// dozens of marks, or a book of the greatest length that the phone cut inside its letters.
pub fn pack(book: Book, reference: Reference) -> List<Sms>? {
  // Read in order, the texts are the parts of one upload, which makes this book.
  claim if result is some(messages) {
    any way: List<Piece> {
      bodies(way) == book.text.bytes
        and way.last()?.checksum == book.checksum
        and is_between_letters(way, letters_of(book.text))
        and way.size == messages.size
        and every index, message in messages {
          fragment.parse(message.text) is some(parsed)
            and parsed.reference == reference
            and parsed.part == index + 1
            and parsed.count == messages.size
            and parsed.piece == way[index]
        }
    }
  }

  // If 255 texts or fewer can carry the letters, then the book is sent, and in no more than that.
  claim every other: List<Int> {
    if is_cutting(widths_of(letters_of(book.text)), other) and other.size <= 255 {
      result is some(messages) and messages.size <= other.size
    }
  }

  letters = letters_of(book.text)
  ends = try cut(widths_of(letters))
  count = try PartNumber.of(ends.size)

  spec var way = List<Piece>()
  var messages = List<Sms>(), start = 0
  for index, end in ends {
    invariant start == start_of(ends, index) and way.size == index and messages.size == index
    invariant bodies(way) == spelling(letters[..start])
    invariant every i, piece in way {
      piece.body.bytes == spelling(letters[start_of(ends, i)..ends[i]])
        and piece.checksum == (if i + 1 == count { book.checksum } else { none })
        and fragment.parse(messages[i].text) is some(parsed)
        and parsed.reference == reference
        and parsed.part == i + 1
        and parsed.count == count
        and parsed.piece == piece
    }

    part = index + 1
    checksum: u32? = if part == count { book.checksum } else { none }
    piece = Piece { body: spell(letters[start..end]), checksum }
    prove piece.body.bytes == spelling(letters[start..end])
    prove spelling(letters[..end]) == spelling(letters[..start]) + spelling(letters[start..end])
    spec way = way + [piece]
    outgoing = Fragment { reference, part, count, piece }
    proof fragment.a_fragment_reads_back(outgoing)
    text = outgoing.write()

    // So the widths that `cut` goes by are those of the real text, and this can't panic.
    prove sms.width(text).fits() by { fragment.digits_are_narrow(outgoing) }

    messages.push(Sms.checked(text) else panic("`cut` left room for the header and checksum"))
    start = end
  }

  messages
}

// A letter is what a person sees as one, so ɔ stays with its tone mark.
fn letters_of(text: Str) -> List<Str> {
  claim spelling(result) == text.bytes

  // The library says nothing to a proof about its slices, so only their sizes are used.
  var graphemes = unicode.graphemes(text), letters = List<Str>(), start = 0
  while start < text.size {
    letter = graphemes.next() else panic("some of the text is left")
    letters.push(text[start..start + letter.size])
    start += letter.size
  }

  letters
}

fn spell(letters: [Str]) -> Text {
  claim result.bytes == spelling(letters)
  claim sms.width(result).septets == letters.sum(letter => sms.width(letter).septets)
  claim sms.width(result).units == letters.sum(letter => sms.width(letter).units)

  var text = ""
  for at, letter in letters {
    invariant text.bytes == spelling(letters[..at])
    invariant sms.width(text).septets == letters[..at].sum(each => sms.width(each).septets)
    invariant sms.width(text).units == letters[..at].sum(each => sms.width(each).units)

    text.add(letter)
  }

  text
}

fn widths_of(letters: [Str]) -> List<Width> {
  claim result.size == letters.size
    and every i, letter in letters { result[i] == sms.width(letter) }

  letters.map(letter => sms.width(letter))
}

spec fn spelling(letters: [Str]) -> [u8] { letters.flat_map(letter => letter.bytes) }

// Whether each piece is a run of whole letters, which begins where the one before ends.
spec fn is_between_letters(way: [Piece], letters: [Str]) -> Bool {
  any ends: List<Int> {
    ends.size == way.size and every i, end in ends {
      0 <= start_of(ends, i) <= end <= letters.size
        and way[i].body.bytes == spelling(letters[start_of(ends, i)..end])
    }
  }
}

// Returns where each text ends, or none if some letter fits in no text. Each takes as many letters
// as it can, and the last may have only the checksum.
fn cut(widths: [Width]) -> List<Size>? {
  claim if result is some(ends) { is_cutting(widths, ends) }

  // If the letters can be cut at all, then they are, and into no more texts.
  claim every other: List<Int> {
    if is_cutting(widths, other) { result is some(ends) and ends.size <= other.size }
  }

  var ends = List<Size>(), start: Size = 0
  while reach(widths, start, header_size + checksum_size) < widths.size {
    invariant start == start_of(ends, ends.size) and start <= widths.size
    invariant every i, end in ends { fit(widths, start_of(ends, i), end, 6) }
    invariant every other: List<Int> {
      if is_cutting(widths, other) {
        ends.size < other.size and start_of(other, ends.size) <= start
      }
    }

    end = reach(widths, start, header_size)
    if end == start {
      prove every other: List<Int> { not is_cutting(widths, other) } by {
        no_text_passes(widths, other, start, other.size)
      }

      return none
    }

    ends.push(end)
    start = end
  }

  ends.push(widths.size)
  ends
}

// Returns the end of the longest run of letters from `start` that fits beside some hex digits.
fn reach(widths: [Width], start: Size, digits: Size) -> Size {
  require start <= widths.size and digits <= sms.max_units
  claim fit(widths, start, result, digits)
  claim every from in 0..=start {
    every to in result + 1..=widths.size { not fit(widths, from, to, digits) }
  }

  var used = Width { septets: digits, units: digits }
  for at in start..widths.size {
    invariant used.septets == digits + widths[start..at].sum(width => width.septets)
    invariant used.units == digits + widths[start..at].sum(width => width.units)

    used = Width {
      septets: used.septets + widths[at].septets,
      units: used.units + widths[at].units,
    }

    if not used.fits() { return at }
  }

  widths.size
}

// ## The rules for a cutting

// Whether these letters fit in one text beside some hex digits.
spec fn fit(widths: [Width], start: Int, end: Int, digits: Int) -> Bool {
  0 <= start <= end <= widths.size
    and (digits + widths[start..end].sum(width => width.septets) <= 160
      or digits + widths[start..end].sum(width => width.units) <= 70)
}

spec fn start_of(ends: [Int], index: Int) -> Int {
  if 1 <= index <= ends.size { ends[index - 1] } else { 0 }
}

// Whether the texts hold every letter once, with room for their headers and the closing checksum.
spec fn is_cutting(widths: [Width], ends: [Int]) -> Bool {
  ends.size >= 1 and ends[ends.size - 1] == widths.size and every i, end in ends {
    fit(widths, start_of(ends, i), end, if i == ends.size - 1 { 14 } else { 6 })
  }
}

// No cutting gets past a letter that fits in no text.
proof fn no_text_passes(widths: [Width], ends: [Int], letter: Int, count: Int) {
  require 0 <= letter and 0 <= count <= ends.size
  require every from in 0..=letter {
    every to in letter + 1..=widths.size { not fit(widths, from, to, 6) }
  }

  claim if is_cutting(widths, ends) { start_of(ends, count) <= letter }

  if count > 0 { no_text_passes(widths, ends, letter, count - 1) }
}
