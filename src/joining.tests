import ./fragment
import ./helpers { at, pages, upload }
import ./pile { Held, Reserved, Slot, soft_copy_limit }

fn empty_pile(count: Size) -> Pile { Pile { slots: List.filled(count, Slot {}) } }

// Returns the books that the text completes.
fn deliver(edit pile: Pile, sent: Duration, text: Str) -> List<Text> {
  parsed = fragment.parse(text) else panic("not a fragment")
  _ = pile.slots[parsed.part - 1].add(Held { piece: parsed.piece, sent: at(sent) }, Reserved {})
  joins = join_books(edit pile, Bases {}, [], (_, _) => History {})
  joins.map(each => each.book(none).text)
}

fn has_pending(pile: Pile) -> Bool { pile.slots.any(slot => slot.has_pending()) }

test "an upload is joined when its last missing part arrives, whichever that is" {
  texts = upload(7, ["Ama ", "tua ", "sika ", "ɛnnɛ"])
  late = each(0..4)
  var pile = empty_pile(4)
  for index, text in reverse texts {
    if index != late { expect deliver(edit pile, 0s, text).is_empty() }
  }

  expect deliver(edit pile, 0s, texts[late]) == ["Ama tua sika ɛnnɛ"]
  expect not has_pending(pile)
}

test "a full set of parts from two uploads isn't joined" {
  var pile = empty_pile(2)
  expect deliver(edit pile, 0s, upload(7, ["Ama 5", "0"])[0]).is_empty()
  expect deliver(edit pile, 1s, upload(7, ["Esi 7", "5"])[1]).is_empty()
}

test "the checksum untangles two uploads of eleven parts, whose times are no help" {
  first = upload(7, pages("a", 11))
  second = upload(7, pages("b", 11))
  var pile = empty_pile(11)
  for index in 0..10 {
    pair = if index % 2 == 0 { [first, second] } else { [second, first] }
    for texts in pair { expect deliver(edit pile, 0s, texts[index]).is_empty() }
  }

  expect deliver(edit pile, 0s, second[10]) == [pages("b", 11).join("")]
  expect deliver(edit pile, 0s, first[10]) == [pages("a", 11).join("")]
}

// "plumless" and "buckeroo" have the same CRC-32, and so does anything that's added to both.
test "fragments stay pending when two books agree with the checksum" {
  var pile = empty_pile(2)
  for text in [upload(7, ["buckeroo", "!"])[0]] + upload(7, ["plumless", "!"]) {
    expect deliver(edit pile, 0s, text).is_empty()
  }

  expect pile.slots.all(slot => slot.copies.all(held => not held.is_joined))
}

// There are 1,024 ways, and the rival has the unlikeliest fragment for every part.
test "a rival book is found in the last way of the largest pile that's searched in full" {
  pieces = ["plumless"] + pages("a", 10)
  texts = upload(7, pieces)
  decoys = upload(7, pages("b", 11))
  var pile = empty_pile(11)
  expect deliver(edit pile, -2_000h, upload(7, ["buckeroo"] + pieces[1..])[0]).is_empty()
  for index in 0..10 {
    expect deliver(edit pile, -1_000h - 2h * index, texts[index]).is_empty()
    if index > 0 {
      expect deliver(edit pile, -2h * index, decoys[index]).is_empty()
    }
  }

  expect deliver(edit pile, 2h, texts[10]).is_empty()
  expect pile.slots.all(slot => slot.copies.all(held => not held.is_joined))
}

test "two backups can share a piece" {
  var pile = empty_pile(2)
  expect upload(7, ["Week 1. ", "5"]).flat_map(text => deliver(edit pile, 0s, text))
    == ["Week 1. 5"]
  expect upload(7, ["Week 1. ", "5 8"]).flat_map(text => deliver(edit pile, 24h, text))
    == ["Week 1. 5 8"]
  expect not has_pending(pile)
}

test "a phone can use one reference and part count every week" {
  var pile = empty_pile(12)
  for week in 0..40 {
    pieces = pages("week {week}", 12)
    books = upload(7, pieces).flat_map(text => deliver(edit pile, 168h * week, text))
    expect books == [pieces.join("")]
  }
}

// Sends a part every five seconds from `start`, and returns the books that are completed.
fn deliver_parts(
  edit pile: Pile,
  start: Duration,
  texts: [Text],
  keep: fn(Int) -> Bool,
) -> List<Text> {
  var books = List<Text>()
  for index, text in texts {
    if keep(index + 1) { books += deliver(edit pile, start + 5s * index, text) }
  }

  books
}

test "times untangle two long uploads that were sent back to back, and arrive mixed" {
  first = upload(7, pages("a", 60))
  second = upload(7, pages("b", 60))
  var pile = empty_pile(60), books = List<Text>()
  for index in reverse 0..60 {
    books += deliver(edit pile, 5s * (60 + index), second[index])
    books += deliver(edit pile, 5s * index, first[index])
  }

  expect books == [pages("b", 60).join(""), pages("a", 60).join("")]
}

test "repeats that come days later, in two rounds, go to the right one of two long uploads" {
  first = upload(7, pages("a", 90))
  second = upload(7, pages("b", 90))
  var pile = empty_pile(90)
  expect deliver_parts(edit pile, 0s, first, part => part % 3 == 1).is_empty()
  expect deliver_parts(edit pile, 48h, second, part => part % 3 == 0).is_empty()
  expect deliver_parts(edit pile, 96h, first, part => part % 3 == 0).is_empty()
  expect deliver_parts(edit pile, 97h, second, part => part % 3 == 1).is_empty()
  expect deliver_parts(edit pile, 120h, first, part => part % 3 == 2) == [pages("a", 90).join("")]
  expect deliver_parts(edit pile, 121h, second, part => part % 3 == 2) == [pages("b", 90).join("")]
}

test "long uploads that the times can't untangle stay pending until they're sent again" {
  first = upload(7, pages("a", 40))
  second = upload(7, pages("b", 40))
  var pile = empty_pile(40)
  for index in 0..40 {
    pair = if index % 3 == 0 { [first, second] } else { [second, first] }
    for texts in pair { expect deliver(edit pile, 0s, texts[index]).is_empty() }
  }

  // Once one of them is known, what's left is the other.
  expect deliver_parts(edit pile, 24h, first, _ => true).sorted()
    == [pages("a", 40).join(""), pages("b", 40).join("")]
}

test "a clock that's centuries out doesn't stop a join" {
  texts = upload(7, ["Ama ", "tua ", "sika"])
  var pile = empty_pile(3)
  expect deliver(edit pile, 24h * 365 * 7_000, texts[0]).is_empty()
  expect deliver(edit pile, -24h * 365 * 2_000, texts[2]).is_empty()
  expect deliver(edit pile, 0s, texts[1]) == ["Ama tua sika"]
}

type Letter = a | b | c
type Arrival { letters: [Letter; 3], part: Int, hour: u8 } where 0 <= part < 3

// Returns every text that has a piece for each part and agrees with a closing fragment.
fn possible_books(texts: [Text]) -> List<Text> {
  var books = List<Text>()
  for first in texts.filter(text => text.starts_with("0701")) {
    for second in texts.filter(text => text.starts_with("0702")) {
      for last in texts.filter(text => text.starts_with("0703")) {
        pieces: List<Text> = [first[6..], second[6..], last[6..7]]
        if upload(7, pieces)[2] == last { books.push_unique(pieces.join("")) }
      }
    }
  }

  books.sorted()
}

test "a small pile gives just the books that trying everything finds" (arrivals: List<Arrival>) {
  var pile = empty_pile(3), texts = List<Text>(), books = List<Text>()
  for arrival in arrivals.first_items(soft_copy_limit) {
    text = upload(7, arrival.letters.map(letter => "{letter.name}"))[arrival.part]
    texts.push(text)
    books += deliver(edit pile, 1h * arrival.hour, text)
    expect books.sorted() == possible_books(texts)
  }
}
