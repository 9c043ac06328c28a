import crc
import ./helpers { addition, gsm_basic, gsm_extension, upload }

fn book_of(take text: Text) -> Book {
  checksum = crc.crc32(0, text)
  Book.checked(text, checksum, Moment.epoch()) else panic("the checksum is right")
}

fn try_pack(take text: Text) -> List<Sms>? { pack(book_of(text), 7) }

fn packed(take text: Text) -> List<Sms> { try_pack(text) else panic("it can't be sent") }

fn texts(take text: Text) -> List<Text> { packed(text).map(message => message.text) }

fn encodings(take text: Text) -> Text {
  packed(text).map(message => "{message.encoding.name}").join(" ")
}

fn plain(count: Size) -> Text { "a".repeat(count) }

expect texts("") == ["07010100000000"]
expect texts("123456789") == ["070101123456789cbf43926"]

// The last text has eight fewer places, and may hold just the checksum.
expect texts(plain(146)) == upload(7, [plain(146)])
expect texts(plain(147)) == upload(7, [plain(147), ""])
expect texts("ɛ" + plain(55)).size == 1
expect texts("ɛ" + plain(56)).size == 2

// Only the texts with a wide letter pay for it.
expect encodings(plain(154) + "ɛ" + plain(62) + "ɔ" + plain(146)) == "gsm7 ucs2 gsm7"
expect texts(plain(100) + "ɛ") == upload(7, [plain(100), "ɛ"])

// An escape pair, a surrogate pair and a letter with its tone mark each move to the next text
// whole.
expect texts(plain(153) + "€") == upload(7, [plain(153), "€"])
expect texts("ɛ" + plain(62) + "💰") == upload(7, ["ɛ" + plain(62), "💰"])
expect texts("ɛ" + plain(62) + "ɔ\u{301}") == upload(7, ["ɛ" + plain(62), "ɔ\u{301}"])
expect texts(plain(100) + "e\u{303}") == upload(7, [plain(100), "e\u{303}"])

expect texts(plain(154 * 255 - 8)).size == 255
expect try_pack(plain(154 * 255 - 7)) is none
expect texts("ɔ" + "\u{301}".repeat(63)).size == 2
expect try_pack("ɔ" + "\u{301}".repeat(64)) is none

// ## Additions

fn texts_after(held: Text, rest: Text) -> List<Text>? {
  (try pack_after(book_of(held + rest), book_of(held), 7)).map(message => message.text)
}

expect texts_after(plain(200), "ɛ" + plain(46)) == addition(7, plain(200), ["ɛ" + plain(46)])
expect texts_after(plain(400), "ɛ" + plain(47)) == addition(7, plain(400), ["ɛ" + plain(47), ""])
expect texts_after(plain(200), plain(154 * 255 - 17))?.size == 255
expect texts_after(plain(200), plain(154 * 255 - 16)) is none

// The longer ending can cost an addition a text, even the 256th.
expect texts_after("a", plain(145)) == upload(7, [plain(146)])
expect texts_after("a", plain(154 * 255 - 9))?.size == 255

// The phone has the letter that fits in no text, or just a part of a letter.
expect texts_after("ɔ" + "\u{301}".repeat(64), "a")?.size == 1
expect texts_after(plain(200) + "\r", "\n") == texts(plain(200) + "\r\n")

// ## A plain model

table Letter | text: Str  | septets: Int? | units: Int {
  plain      | "a"        | 1             | 1
  escaped    | "€"        | 2             | 1
  open_e     | "ɛ"        | none          | 1
  toned      | "ɔ\u{301}" | none          | 2
  emoji      | "💰"       | none          | 2
}

// Tries every place for every cut. The answer for `end` is the fewest texts that hold `..end`.
// The last text has `ending` fewer places.
fn fewest_texts(letters: [Letter], ending: Int = 8) -> Int {
  var fewest = List.filled(letters.size + 1, 999), best = 999
  fewest[0] = 0
  for start in 0..=letters.size {
    var septets = 0, units = 0, is_gsm = true
    for end in start..=min(letters.size, start + 160) {
      if (is_gsm and septets <= 154) or units <= 64 {
        fewest[end] = min(fewest[end], fewest[start] + 1)
      }

      letter = letters.get(end) else {
        if (is_gsm and septets <= 154 - ending) or units <= 64 - ending {
          best = min(best, fewest[start] + 1)
        }

        break
      }

      if letter.septets is some(size) { septets += size } else { is_gsm = false }
      units += letter.units
    }
  }

  best
}

fn is_within_limit(message: Sms) -> Bool {
  chars = message.text.char_list()
  var utf16 = List<u16>()
  utf16.extend_utf16(message.text)
  basic = gsm_basic.char_list()
  extension = gsm_extension.char_list()
  match message.encoding {
    :gsm7 => chars.all(char => basic.has(char) or extension.has(char))
      and chars.size + chars.count(char => extension.has(char)) <= 160
    :ucs2 => utf16.size <= 70
  }
}

type Run { letter: Letter, length: Int } where 1 <= length <= 170

test "a book comes back whole, within the limits, in the fewest texts" (runs: List<Run>) {
  letters = runs.first_items(12).flat_map(run => List.filled(run.length, run.letter))
  text = letters.map(letter => "{letter.text}").join("")
  messages = packed(text)
  expect messages.size == fewest_texts(letters)
  expect messages.all(message => is_within_limit(message))

  var pieces = messages.map(message => "{message.text[6..]}")
  edit last = pieces[pieces.size - 1]
  last.truncate(last.size - 8)
  expect pieces.join("") == text
  expect messages.map(message => message.text) == upload(7, pieces)
  expect not pieces.any(piece => piece.starts_with("\u{301}"))
}

test "a phone that has the start of a book is sent the fewest texts, of either kind" (
  held_runs: List<Run>,
  new_runs: List<Run>,
) {
  held = held_runs.first_items(4).flat_map(run => List.filled(run.length, run.letter))
  new = new_runs.first_items(4).flat_map(run => List.filled(run.length, run.letter))
  base = held.map(letter => "{letter.text}").join("")
  rest = new.map(letter => "{letter.text}").join("")
  messages = pack_after(book_of(base + rest), book_of(base), 7) else panic("it can't be sent")
  if fewest_texts(held + new) <= fewest_texts(new, ending: 17) {
    expect messages.map(message => message.text) == texts(base + rest)
    return
  }

  expect messages.size == fewest_texts(new, ending: 17)
  expect messages.all(message => is_within_limit(message))

  var pieces = messages.map(message => "{message.text.trim_prefix("+")[6..]}")
  edit last = pieces[pieces.size - 1]
  last.truncate(last.size - 16)
  expect pieces.join("") == rest
  expect messages.map(message => message.text) == addition(7, base, pieces)
  expect not pieces.any(piece => piece.starts_with("\u{301}"))
}
