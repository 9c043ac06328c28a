// Packs a book into fragments to send back. Each text has its own encoding, so a letter such as ɛ
// only narrows the one that it's in.
import unicode
import ./book { Book }
import ./fragment { Fragment, header_size, PartNumber, Piece, Reference }
import ./sms { Sms, Width }
import ./ways { bodies }

// The places that a text spends on anything but letters. Only claims use these. They're taken from
// README.md and not from fragment.stet, so that a slip there can't change the claims too.
const part_overhead = 6           // two hex digits each for the reference, part number and count
const book_end_overhead = 14      // those, and eight for the checksum
const addition_end_overhead = 23  // those, the "+", and eight for the base's checksum

// Returns none if the book is too long for 255 texts, or can't be sent without splitting a letter.
pub fn pack(book: Book, reference: Reference) -> List<Sms>? {
  // Read in order, the texts are the parts of one upload, which makes this book.
  claim spelling(letters_of(book.text)) == book.text.bytes
  claim if result is some(messages) {
    carries(messages, letters_of(book.text), reference, book.checksum, none)
  }

  // If 255 texts or fewer can carry the letters, then the book is sent, and in no more than that.
  claim is_fewest(result, letters_of(book.text), book_end_overhead)

  pack_letters(letters_of(book.text), reference, book.checksum, none)
}

// Packs a book for a phone that has `held`, as an addition to that if it takes fewer texts.
pub fn pack_after(book: Book, held: Book, reference: Reference) -> List<Sms>? {
  spec letters = letters_of(book.text)
  spec whole = pack(book, reference)

  // It's the whole book, or else in fewer texts, just the letters that follow the held text.
  claim result == whole
    or (result is some(messages)
      and (if whole is some(others) { messages.size < others.size })
      and any first in 0..=letters.size {
        spelling(letters[..first]) == held.text.bytes
          and carries(messages, letters[first..], reference, book.checksum, held.checksum)
      })

  // Neither way could take fewer texts.
  claim is_fewest(result, letters, book_end_overhead)
  claim if book.text.starts_with(held.text) and letter_at(letters, held.text.size) is some(first) {
    is_fewest(result, letters[first..], addition_end_overhead)
  }

  all = pack(book, reference)
  added = pack_addition(book, held, reference) else return all
  if all is some(messages) and messages.size <= added.size { all } else { added }
}

fn pack_addition(book: Book, held: Book, reference: Reference) -> List<Sms>? {
  spec all = letters_of(book.text)
  claim if book.text.starts_with(held.text) and letter_at(all, held.text.size) is some(first) {
    spelling(all[..first]) == held.text.bytes
      and is_fewest(result, all[first..], addition_end_overhead)
      and if result is some(messages) {
        carries(messages, all[first..], reference, book.checksum, held.checksum)
      }
  } else {
    result is none
  }

  if not book.text.starts_with(held.text) { return none }

  letters = letters_of(book.text)
  first = try letter_at(letters, held.text.size)
  pack_letters(letters[first..], reference, book.checksum, held.checksum)
}

// Returns how many letters come before this byte, or none if it's inside one.
fn letter_at(letters: [Str], offset: Size) -> Size? {
  claim if result is some(count) {
    count <= letters.size and spelling(letters[..count]).size == offset
  } else {
    every count in 0..=letters.size { spelling(letters[..count]).size != offset }
  }

  var count: Size = 0, size = 0
  while size < offset {
    invariant count <= letters.size and size == spelling(letters[..count]).size

    size += (try letters.get(count)).size
    count += 1
  }

  if size == offset { count } else { none }
}

fn pack_letters(letters: [Str], reference: Reference, sum: u32, base: u32?) -> List<Sms>? {
  claim if result is some(messages) { carries(messages, letters, reference, sum, base) }
  claim is_fewest(result, letters, last_overhead(base))

  ends = try cut(widths_of(letters), fragment.closing_overhead(base))
  count = try PartNumber.of(ends.size)

  spec var way = List<Piece>()
  var messages = List<Sms>(), start = 0
  for index, end in ends {
    invariant start == start_of(ends, index) and way.size == index and messages.size == index
    invariant bodies(way) == spelling(letters[..start])
    invariant every i, piece in way {
      piece.body.bytes == spelling(letters[start_of(ends, i)..ends[i]])
        and piece.checksum == (if i + 1 == count { sum } else { none })
        and piece.base == (if i + 1 == count { base } else { none })
        and fragment.parse(messages[i].text) is some(parsed)
        and parsed.reference == reference
        and parsed.part == i + 1
        and parsed.count == count
        and parsed.piece == piece
    }

    part = index + 1
    body = spell(letters[start..end])
    piece = if part == count { Piece { body, checksum: sum, base } } else { Piece { body } }
    prove spelling(letters[..end]) == spelling(letters[..start]) + spelling(letters[start..end])
    spec way = way + [piece]
    outgoing = Fragment { reference, part, count, piece }
    proof fragment.a_fragment_reads_back(outgoing)
    text = outgoing.write()

    prove fit(
      widths_of(letters),
      start,
      end,
      if part < count { part_overhead } else { last_overhead(base) },
    )

    // In both encodings, the body is as wide as its letters.
    prove sms.width(outgoing.piece.body).septets
      == widths_of(letters)[start..end].sum(width => width.septets)
    prove sms.width(outgoing.piece.body).units
      == widths_of(letters)[start..end].sum(width => width.units)

    // So the widths that `cut` goes by are those of the real text, and this can't panic.
    prove sms.width(text).fits() by { fragment.digits_are_narrow(outgoing) }

    messages.push(Sms.checked(text) else panic("`cut` left room for the header and checksum"))
    start = end
  }

  messages
}

// A letter is what a person sees as one, so ɔ stays with its tone mark.
fn letters_of(text: Str) -> List<Str> {
  claim spelling(result) == text.bytes

  // The library says nothing to a proof about its slices, so only their sizes are used.
  var graphemes = unicode.graphemes(text), letters = List<Str>(), start = 0
  while start < text.size {
    letter = graphemes.next() else panic("some of the text is left")
    letters.push(text[start..start + letter.size])
    start += letter.size
  }

  letters
}

fn spell(letters: [Str]) -> Text {
  claim result.bytes == spelling(letters)
  claim sms.width(result).septets == letters.sum(letter => sms.width(letter).septets)
  claim sms.width(result).units == letters.sum(letter => sms.width(letter).units)

  var text = ""
  for at, letter in letters {
    invariant sms.width(text).septets == letters[..at].sum(each => sms.width(each).septets)
    invariant sms.width(text).units == letters[..at].sum(each => sms.width(each).units)

    text.add(letter)
  }

  text
}

fn widths_of(letters: [Str]) -> List<Width> {
  claim result.size == letters.size
    and every i, letter in letters { result[i] == sms.width(letter) }

  letters.map(letter => sms.width(letter))
}

spec fn spelling(letters: [Str]) -> [u8] { letters.flat_map(letter => letter.bytes) }

// Whether the texts, read in order, are the parts of one upload that spells these letters.
spec fn carries(
  messages: [Sms],
  letters: [Str],
  reference: Reference,
  sum: u32,
  base: u32?,
) -> Bool {
  any way: List<Piece> {
    bodies(way) == spelling(letters)
      and way.last() is some(closing)
      and closing.checksum == sum
      and closing.base == base
      and is_between_letters(way, letters)
      and way.size == messages.size
      and every index, message in messages {
        fragment.parse(message.text) is some(parsed)
          and parsed.reference == reference
          and parsed.part == index + 1
          and parsed.count == messages.size
          and parsed.piece == way[index]
      }
  }
}

// Whether there are texts if 255 or fewer can carry the letters, and no cutting takes fewer.
spec fn is_fewest(packed: List<Sms>?, letters: [Str], overhead: Int) -> Bool {
  every other: List<Int> {
    if is_cutting(widths_of(letters), other, overhead) and other.size <= 255 {
      packed is some(messages) and messages.size <= other.size
    }
  }
}

// Whether each piece is a run of whole letters, which begins where the one before ends.
spec fn is_between_letters(way: [Piece], letters: [Str]) -> Bool {
  any ends: List<Int> {
    ends.size == way.size and every i, end in ends {
      0 <= start_of(ends, i) <= end <= letters.size
        and way[i].body.bytes == spelling(letters[start_of(ends, i)..end])
    }
  }
}

// Returns where each text ends, or none if some letter fits in no text. Each takes as many letters
// as it can, and the last may have none, as `overhead` of its places are taken.
fn cut(widths: [Width], overhead: Size) -> List<Size>? {
  require header_size <= overhead <= sms.max_units
  claim if result is some(ends) { is_cutting(widths, ends, overhead) }

  // If the letters can be cut at all, then they are, and into no more texts.
  claim every other: List<Int> {
    if is_cutting(widths, other, overhead) { result is some(ends) and ends.size <= other.size }
  }

  var ends = List<Size>(), start: Size = 0
  while reach(widths, start, overhead) < widths.size {
    invariant start == start_of(ends, ends.size) and start <= widths.size
    invariant every i, end in ends { fit(widths, start_of(ends, i), end, part_overhead) }
    invariant every other: List<Int> {
      if is_cutting(widths, other, overhead) {
        ends.size < other.size and start_of(other, ends.size) <= start
      }
    }

    end = reach(widths, start, header_size)
    if end == start {
      prove every other: List<Int> { not is_cutting(widths, other, overhead) } by {
        no_text_passes(widths, other, overhead, start, other.size)
      }

      return none
    }

    ends.push(end)
    start = end
  }

  ends.push(widths.size)
  ends
}

// Returns the end of the longest run of letters from `start` that fits beside some hex digits.
fn reach(widths: [Width], start: Size, digits: Size) -> Size {
  require start <= widths.size and digits <= sms.max_units
  claim fit(widths, start, result, digits)
  claim every from in 0..=start {
    every to in result + 1..=widths.size { not fit(widths, from, to, digits) }
  }

  var used = Width { septets: digits, units: digits }
  for at in start..widths.size {
    invariant used.septets == digits + widths[start..at].sum(width => width.septets)
    invariant used.units == digits + widths[start..at].sum(width => width.units)

    used = Width {
      septets: used.septets + widths[at].septets,
      units: used.units + widths[at].units,
    }

    if not used.fits() { return at }
  }

  widths.size
}

// ## The rules for a cutting

// Whether these letters fit in one text beside some hex digits.
spec fn fit(widths: [Width], start: Int, end: Int, digits: Int) -> Bool {
  0 <= start <= end <= widths.size
    and (digits + widths[start..end].sum(width => width.septets) <= 160
      or digits + widths[start..end].sum(width => width.units) <= 70)
}

spec fn last_overhead(base: u32?) -> Int {
  if base is none { book_end_overhead } else { addition_end_overhead }
}

spec fn start_of(ends: [Int], index: Int) -> Int {
  if 1 <= index <= ends.size { ends[index - 1] } else { 0 }
}

// Whether the texts hold every letter once, with room for their headers and the last one's
// overhead.
spec fn is_cutting(widths: [Width], ends: [Int], overhead: Int) -> Bool {
  ends.size >= 1 and ends[ends.size - 1] == widths.size and every i, end in ends {
    fit(widths, start_of(ends, i), end, if i == ends.size - 1 { overhead } else { part_overhead })
  }
}

// No cutting gets past a letter that fits in no text.
proof fn no_text_passes(widths: [Width], ends: [Int], overhead: Int, letter: Int, count: Int) {
  require overhead >= part_overhead and 0 <= letter and 0 <= count <= ends.size
  require every from in 0..=letter {
    every to in letter + 1..=widths.size { not fit(widths, from, to, part_overhead) }
  }

  claim if is_cutting(widths, ends, overhead) { start_of(ends, count) <= letter }

  if count > 0 { no_text_passes(widths, ends, overhead, letter, count - 1) }
}
