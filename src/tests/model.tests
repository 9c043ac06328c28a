// Compares the server with a gateway that logs every text that was confirmed, and forgets none.
import crc
import random
import time
import ../bursts
import ../fragment { Fragment }
import ../helpers {
  addition, ama, at, checksum_of, kofi, pages, request_on, tangled_scraps, text_request, upload,
}
import ../pile { Held }
import ../state { BookId, Phone, PileId, State }
import ./gateway { request, saved_texts }

type Count = Int where 1 <= it <= 4

data Sent { time: Duration, part: Int, text: Text }

// Returns the texts of 40 uploads, in the order that they arrive. A third of the uploads repeat an
// earlier one, and half come straight after the last. A text may be lost, garbled, passed twice, or
// late by any number of books. No two have the same time, so a copy's time says which one it is.
fn draw_texts(seed: u64, count: Count) -> List<Sent> {
  var rng = random.new(seed), now = 0s, uploads = List<List<Text>>(), arrivals = List<(Int, Sent)>()
  for number in 0..40 {
    pieces = List.filled_by(count, _ => if rng.below(3) == 0 { "ɔ." } else { "ɔ{number}." })
    uploads.push(if number % 3 == 2 { uploads[rng.below(number)] } else { upload(7, pieces) })
    now += 24h * rng.below(2)
    for index, text in uploads[number] {
      now += if rng.below(10) == 0 { 1h + 1s * rng.below(2) } else { 5s }
      sent = Sent {
        time: now,
        part: index + 1,
        text: if rng.below(10) == 0 { text.replace("ɔ", "?") } else { text },
      }

      if rng.below(5) > 0 { arrivals.push((number, sent)) }
      if rng.below(5) == 0 { arrivals.push((number + rng.below(40), sent)) }
    }
  }

  arrivals.sorted_by(((turn, _)) => turn).map(((_, sent)) => sent)
}

// Returns such texts with their times rounded down to a whole step, so that many tie.
fn draw_tied_texts(seed: u64, count: Count, step: Duration) -> List<Sent> {
  draw_texts(seed, count).map(sent => Sent { ..sent, time: step * (sent.time.ms() / step.ms()) })
}

// Groups the texts that were sent together. The log is in the order that they first arrived.
fn runs_in(log: [Sent]) -> List<List<Sent>> {
  var runs = List<List<Sent>>()
  for sent in log.sorted_by(each => (each.time, each.part)) {
    if runs.last()?.last() is some(last) and last.part < sent.part and sent.time <= last.time + 1h {
      runs[runs.size - 1].push(sent)
    } else {
      runs.push([sent])
    }
  }

  runs
}

fn held_copies(state: State, count: Count) -> List<Held> {
  state.pile(PileId { phone: ama, reference: 7, count }).slots.flat_map(slot => slot.copies)
}

fn as_sent(held: Held, part: Int, count: Count) -> Sent {
  text = Fragment { reference: 7, part, count, piece: held.piece }.write()
  Sent { time: held.sent - at(0s), part, text }
}

test "what's held is grouped as the whole log shows, whatever times are the same" (
  seed: u64,
  count: Count,
) {
  set_time_limit(120s)
  var state = State.new(), log = List<Sent>()
  id = PileId { phone: ama, reference: 7, count }
  for sent in draw_tied_texts(seed, count, each(1s, 1m, 24h)) {
    _ = request(edit state, text_request(ama, sent.time, sent.text)) catch :full { continue }
    log.push_unique(sent)
    if state.pending_piles(ama).is_empty() { continue }

    pile = state.pile(id)
    found = bursts.split(pile, state.history(id, pile)).map(burst => {
      texts = burst.places.map(place => as_sent(pile.held(place), place.slot + 1, count))
      (texts, burst.ends_a_book)
    })

    held = found.flat_map(((texts, _)) => texts)
    checksums = state.map_books(ama, (_, book) => checksum_of(book.text))
    expected = runs_in(log).map(run => {
      ends_a_book = checksums.any(checksum => run[run.size - 1].text.ends_with(checksum))
      (run.filter(each => held.has(each)), ends_a_book)
    })

    expect held.size == held_copies(state, count).size
    expect found == expected.filter(((texts, _)) => not texts.is_empty())
  }
}

// Reads "1-3,5".
fn parts_in(ranges: Str) -> List<Int> {
  var parts = List<Int>()
  for range in ranges.split(',') {
    ends = range.split('-').map(end => end.to_int() else panic("not a number"))
    for part in ends[0]..=ends[ends.size - 1] { parts.push(part) }
  }

  parts
}

test "the strays are just those that the log shows, and no upload begins with one" (
  seed: u64,
  count: Count,
) {
  set_time_limit(120s)
  var state = State.new(), log = List<Sent>()
  for sent in draw_texts(seed, count) {
    _ = request(edit state, text_request(ama, sent.time, sent.text)) catch :full { continue }
    log.push_unique(sent)

    checksums = state.map_books(ama, (_, book) => Int(crc.crc32(0, book.text)).hex(8))
    pending = held_copies(state, count).filter(held => not held.is_joined).map(held => held.sent)
    var strays = List<Text>(), unfinished = List<Text>()
    for run in runs_in(log) {
      left = run.filter(each => pending.has(at(each.time)))
      if left.is_empty() { continue }
      if checksums.any(checksum => run[run.size - 1].text.ends_with(checksum)) {
        strays.push("{time.format(at(left[0].time))} {left.map(each => each.part)}")
      } else {
        unfinished += run.map(each => time.format(at(each.time)))
      }
    }

    var listed = List<Text>()
    reply = request(edit state, "PENDING {ama}")
    for line in reply.lines()[1..] {
      words = line.split(' ').list()
      if words[3] == "stray" {
        listed.push("{words[2]} {parts_in(words[4])}")
      } else {
        expect unfinished.has(words[2])
      }
    }

    expect listed == strays
    expect (request(edit state, "ASK {ama}") == "OK 0") == unfinished.is_empty()
  }
}

// Returns the texts of three uploads that are repeated for 25 days, and then come rightly. Until
// then each has one part that's garbled or lost. A text may be late, and uploads may have one time.
fn draw_repeats(seed: u64, count: Count) -> List<Sent> {
  var rng = random.new(seed), arrivals = List<(Int, Sent)>()
  uploads = List.filled_by(3, number => {
    upload(7, List.filled_by(count, _ => if rng.below(3) == 0 { "ɔ." } else { "ɔ{number}." }))
  })

  for day in 0..=25 {
    for number, texts in uploads {
      start = 24h * day + 1m * rng.below(3)
      for index, text in texts {
        is_bad = day < 25 and index == number % count
        if day < 25 and rng.below(5) == 0 { continue }
        sent = Sent {
          time: start + 5s * index,
          part: index + 1,
          text: if is_bad { text.replace("ɔ", "?") } else { text },
        }

        arrivals.push((day, sent))
        if rng.below(10) == 0 { arrivals.push((day + rng.below(25), sent)) }
      }
    }
  }

  arrivals.sorted_by(((turn, _)) => turn).map(((_, sent)) => sent)
}

// Passes the texts, with up to two DROPs among them. The log knows nothing of what's held.
fn expect_dated_by_the_log(arrivals: [Sent], count: Count, seed: u64) {
  var state = State.new(), log = List<Sent>(), in_books = List<Text>(), times = List<Text>()
  var rng = random.new(seed)
  drops = List.filled_by(rng.below(3), _ => rng.below(arrivals.size))
  for turn, sent in arrivals {
    if drops.has(turn) {
      cutoff = arrivals[rng.below(turn + 1)].time
      _ = request(edit state, "DROP {ama} 7 {count} {time.format(at(cutoff))}")
      log.retain(each => in_books.has(each.text) or each.time >= cutoff)
    }

    _ = request(edit state, text_request(ama, sent.time, sent.text)) catch :full { continue }
    log.push_unique(sent)

    for book in saved_texts(state)[times.size..] {
      texts = upload(7, book.trim_suffix(".").split('.').map(piece => "{piece}."))
      own_runs = runs_in(log).filter(run => {
        run.all(each => texts.has(each.text)) or run.any(each => each.text == texts[count - 1])
      })

      first = own_runs
        .flat_map(run => run)
        .first_where(each => { texts.has(each.text) and not in_books.has(each.text) })

      times.push(time.format(at(first?.time else panic("its closing fragment is new"))))
      in_books += texts
    }

    expect state.map_books(ama, (_, book) => time.format(book.sent)) == times
  }
}

test "a book is dated by the first of its new texts that wasn't sent as part of something else" (
  seed: u64,
  count: Count,
) {
  set_time_limit(120s)
  expect_dated_by_the_log(draw_tied_texts(seed, count, each(1s, 1m)), count, seed)
}

test "every copy that hasn't been dropped dates a book, however many came after it" (
  seed: u64,
  count: Count,
) {
  set_time_limit(120s)
  expect_dated_by_the_log(draw_repeats(seed, count), count, seed)
}

// Repeats arrive in any order, and keep the slots full.
test "a DROP takes just the copies from before its time, and no other fragment is lost" (
  seed: u64,
) {
  set_time_limit(120s)
  var rng = random.new(seed), state = State.new(), log = List<Sent>()
  for _ in 0..4 {
    for _ in 0..30 {
      sent = Sent { time: 1h * rng.below(50), part: 1, text: "070102{rng.below(18)}" }
      _ = request(edit state, text_request(ama, sent.time, sent.text)) catch :full { continue }
      log.push(sent)
    }

    cutoff = at(1h * rng.below(50))
    before = held_copies(state, 2)
    reply = request(edit state, "DROP {ama} 7 2 {time.format(cutoff)}")
    after = held_copies(state, 2)
    expect after == before.filter(held => held.sent >= cutoff)
    expect reply == "OK {before.size - after.size}"

    log.retain(sent => at(sent.time) >= cutoff)
    expect log.all(sent => after.any(held => held.piece.body == sent.text[6..]))
  }
}

// One backup of a book: all of it, or what follows `base`.
data Backup { base: Text?, book: Text, texts: List<Text> }

// Each adds to any of the books before it, or now and then to none. They share three references,
// and some of their pieces.
fn draw_backups(edit rng: random.Rng) -> List<Backup> {
  var backups = List<Backup>()
  for number in 0..12 {
    count = 1 + rng.below(3)
    pieces = List.filled_by(count, index => ["ɔ{number}-{index}.", "ɔ.", ""][rng.below(3)])
    reference = rng.below(3)
    backups.push(
      if number == 0 or rng.below(5) == 0 {
        Backup { base: none, book: pieces.join(""), texts: upload(reference, pieces) }
      } else {
        base = backups[rng.below(number)].book
        Backup { base, book: base + pieces.join(""), texts: addition(reference, base, pieces) }
      }
    )
  }

  backups
}

// Whether the texts so far spell a backup. Another's parts will do, if they have its reference and
// part count and come to the same text.
fn is_spelled(backup: Backup, arrived: [Text]) -> Bool {
  closing = backup.texts[backup.texts.size - 1]
  if not arrived.has(closing) { return false }

  var wanted: List<Text> = [""]
  for text in backup.texts[..backup.texts.size - 1] { wanted[0].add(text[6..]) }
  for text in backup.texts[..backup.texts.size - 1] {
    bodies = arrived.filter(other => other.starts_with(text[..6])).map(other => "{other[6..]}")
    wanted = wanted.flat_map(
      rest => bodies.filter_map(body => rest.strip_prefix(body).map(left => "{left}"))
    )
  }

  wanted.has("")
}

fn books_that_can_be_made(backups: [Backup], arrived: [Text], copied: [Text] = []) -> List<Text> {
  var books = copy copied
  for _ in backups {
    for backup in backups.filter(each => is_spelled(each, arrived)) {
      if backup.base is some(base) and not books.has(base) { continue }
      books.push_unique(backup.book)
    }
  }

  books.sorted()
}

// The backups are sent a week apart, and their texts arrive in any order.
fn draw_arrivals(edit rng: random.Rng, backups: [Backup]) -> List<Sent> {
  var arrivals = List<Sent>()
  for week, backup in backups {
    for index, text in backup.texts {
      arrivals.push(Sent { time: 168h * week + 5s * index, part: index + 1, text })
    }
  }

  rng.shuffle(edit arrivals)
  arrivals
}

test "in whatever order additions arrive, the books are just those that can be made so far" (
  seed: u64,
) {
  set_time_limit(120s)
  var rng = random.new(seed), state = State.new(), arrived = List<Text>()
  backups = draw_backups(edit rng)
  for sent in draw_arrivals(edit rng, backups) {
    before = saved_texts(state).size
    reply = request(edit state, text_request(ama, sent.time, sent.text))
    arrived.push(sent.text)

    books = saved_texts(state)
    expect books.sorted() == books_that_can_be_made(backups, arrived)

    // An addition is waiting if it has all its parts, and never for a book that's saved.
    listing = request(edit state, "PENDING {ama}")
    expect not books.any(book => listing.contains("waiting {checksum_of(book)}"))
    for backup in backups.filter(each => is_spelled(each, arrived) and not books.has(each.book)) {
      expect backup.base is some(base) and listing.contains("waiting {checksum_of(base)}")
    }

    var listed = List<Int>()
    for number in reply.split(' ').filter_map(word => word.to_int()) {
      if number > before { listed.push_unique(number) }
    }

    expect listed == List.filled_by(books.size - before, index => before + index + 1)
  }

  expect request(edit state, "ASK {ama}") == "OK 0"
}

// Returns each day's parts of five uploads, by upload and slot. It's rare for a random order to
// confuse the search, so this begins with one that does, and makes up to three changes, or thirty.
fn draw_scraps(edit rng: random.Rng) -> List<List<(Int, Int)>> {
  var days = tangled_scraps()
  for _ in 0..if rng.below(4) == 0 { 30 } else { rng.below(4) } {
    scrap = if rng.below(2) == 0 {
      days.remove(rng.below(days.size))
    } else {
      [(rng.below(5), rng.below(7))]
    }

    days.insert(rng.below(days.size + 1), scrap)
  }

  days
}

// Each adds to a book of its own, to another's base, or to another's book.
fn draw_additions(edit rng: random.Rng) -> List<Backup> {
  var additions = List<Backup>()
  for number in 0..5 {
    var base = "Book {number}."
    if number > 0 and rng.below(2) == 0 {
      other = additions[rng.below(number)]
      base = if rng.below(2) == 0 and other.base is some(text) { text } else { other.book }
    }

    pieces = pages("addition {number}", 7)
    additions.push(Backup { base, book: base + pieces.join(""), texts: addition(7, base, pieces) })
  }

  rng.shuffle(edit additions)
  additions
}

// Makes a request. `listings` has every earlier reply to PENDING, and each addition that one of
// them showed as waiting has to be joined if its base is saved.
fn expect_none_left(edit state: State, line: Str, additions: [Backup], edit listings: List<Text>) {
  _ = request(edit state, line)
  books = saved_texts(state)
  for saved in books {
    joined = additions.count(each => each.base == saved and books.has(each.book))
    expect listings.all(listing => joined >= listing.count("waiting {checksum_of(saved)}"))
  }

  listings.push(request(edit state, "PENDING {ama}"))
}

// A base is copied, or sent under another reference, or under the additions' own.
test "in a large pile, what has been listed as waiting is joined by whatever saves its base" (
  seed: u64,
) {
  set_time_limit(120s)
  var rng = random.new(seed), state = State.new(), lines = List<Text>(), listings = List<Text>()
  additions = draw_additions(edit rng)
  for day, scrap in draw_scraps(edit rng) {
    lines += scrap.map(((number, slot)) => request_on(day, additions[number].texts[slot]))
  }

  bases = Set.of(additions.filter_map(each => each.base)).keys()
  for index, base in bases.filter(text => text.size == 7) {
    _ = request(edit state, request_on(50, upload(index, [base])[0], kofi))
    letters = List.filled_by(7, part => "{base[part..part + 1]}")
    match rng.below(3) {
      0 => lines.push("COPY {kofi} {index + 1} {ama}")
      1 => lines.push(request_on(50 + index, upload(index, [base])[0]))
      else => lines += upload(7, letters).map(text => request_on(50 + index, text))
    }
  }

  for line in lines { expect_none_left(edit state, line, additions, edit listings) }
}

type Letter = a | b

// With two letters and two times, most books are the beginning of another, and many tie.
test "a receipt names the highest of the latest books that isn't the beginning of another" (
  books: List<(List<Letter>, Bool)>,
) {
  var state = State.new()
  for index, (letters, is_later) in books.first_items(40) {
    text = letters.first_items(4).map(letter => "{letter.name}").join("")
    sent = if is_later { 1s } else { 0s }
    _ = request(edit state, text_request(ama, sent, upload(index, [text])[0]))

    saved = List.filled_by(saved_texts(state).size, before => state.book(BookId {
      phone: ama,
      number: before + 1,
    }))

    latest = saved.filter(book => saved.all(other => other.sent <= book.sent))
    newest = latest.last_where(book => {
      latest.count(other => other.text.starts_with(book.text)) == 1
    }) else panic("the longest is left")

    expect request(edit state, "RECEIPT {ama}") == "OK 1\ngsm7 \"!{checksum_of(newest.text)}\""
  }
}

// What one phone has sent, and the books that have been copied to it.
data PhoneLog { phone: Phone, arrived: List<Text> = [], copied: List<Text> = [] }

fn listings_of(edit state: State, phone: Phone) -> List<Text> {
  ["BOOKS", "PENDING", "ASK"].map(name => request(edit state, "{name} {phone}"))
}

// Each text comes from one phone or both, so a phone often gets a base only by a COPY.
test "with copies among the texts, each phone's books are just those that it could have" (
  seed: u64,
) {
  set_time_limit(120s)
  var rng = random.new(seed), state = State.new()
  var logs = [PhoneLog { phone: ama }, PhoneLog { phone: kofi }]
  backups = draw_backups(edit rng)
  for sent in draw_arrivals(edit rng, backups) {
    silent = rng.below(3)
    for index, edit log in logs {
      if index == silent { continue }
      _ = request(edit state, text_request(log.phone, sent.time, sent.text))
      log.arrived.push(sent.text)
    }

    source = logs[rng.below(2)].phone
    originals = saved_texts(state, source)
    if not originals.is_empty() {
      index = rng.below(originals.size)
      target = rng.below(2)
      (other, bystander) = (logs[target].phone, logs[1 - target].phone)
      books = saved_texts(state, other)
      listings = listings_of(edit state, bystander)

      number = (books.find(originals[index]) else books.size) + 1
      expect request(edit state, "COPY {source} {index + 1} {other}") == "OK {number}"
      expect state.book(BookId { phone: other, number }).text == originals[index]
      expect listings_of(edit state, bystander) == listings
      logs[target].copied.push_unique(originals[index])
    }

    for log in logs {
      expect saved_texts(state, log.phone).sorted()
        == books_that_can_be_made(backups, log.arrived, log.copied)
    }
  }
}
