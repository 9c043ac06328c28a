// A phone answers every request for repeats, over a network that loses and delays its texts.
import crc
import random
import ../bursts
import ../helpers { addition, ama, pages, upload }
import ../stalled
import ../state { State }
import ./gateway {
  all_parts, asked_for, expect_recovered, pending_lines, receive, receive_parts, saved_texts,
}

type Backups = Int where 1 <= it <= 4
type Length = Int where 1 <= it <= 30
type ShortLength = Int where 1 <= it <= 5

// Texts on their way from a phone, each with the time that it was sent.
type Network { rng: random.Rng, now: Duration = 0s, carried: List<(Duration, Text)> = [] }

fn Network.carry(edit self, text: Text, loss_percent: Int) {
  @now += 5s
  if @rng.below(100) >= loss_percent { @carried.push((@now, text)) }
}

// Delivers the texts in any order, but may hold a quarter of them back until next time.
fn Network.deliver(edit self, edit state: State, delays: Bool) {
  @rng.shuffle(edit @carried)
  held_back = if delays { @carried.size / 4 } else { 0 }
  for (sent, text) in @carried.split_off(held_back) {
    expect receive(edit state, sent, text).starts_with("OK")
  }

  expect_no_book_is_listed(state)
}

// The phone repeats what's asked for from all of its uploads, once a day. Two bad rounds come
// first, and one more at the end delivers the last good one.
fn Network.answer_requests(edit self, edit state: State, uploads: [List<Text>], good_rounds: Size) {
  for round in 0..=2 + good_rounds {
    is_bad = round < 2
    @deliver(edit state, delays: is_bad)
    @now += 24h
    wanted = asked_for(edit state)
    for texts in uploads {
      for (_, _, part) in wanted {
        @carry(texts[part - 1], if is_bad { 30 } else { 0 })
      }
    }
  }
}

// No two of these tests' books have one checksum, so an upload that agrees with its own is a book.
fn expect_no_book_is_listed(state: State) {
  for id in state.pending_piles(ama) {
    pile = state.pile(id)
    history = state.history(id, pile)
    additions = stalled.find(pile, history, state.bases(ama, pile))
    uploads = stalled.other_uploads(pile, bursts.split(pile, history), additions)
    for listed in uploads.filter(each => each.missing().is_empty()) {
      pieces = listed.parts.filter_map(part => part).map(place => pile.held(place).piece)
      expect pieces.last()?.checksum
        != crc.crc32(pieces.last()?.base else 0, pieces.map(piece => piece.body).join(""))
    }
  }
}

// ## Whole backups

// The phone has kept `history` backups that arrived whole, and then sends `backups` more over a bad
// network. They all have one reference and part count, and may be sent back to back.
data Trial {
  seed: u64,
  history: Size,
  backups: Size,
  length: Size,
  likeness: Likeness,
  good_rounds: Size = 2,  // rounds of repeats in which nothing is lost
}

// What the backups have in common. One that's `edited` is the last with some parts rewritten.
type Likeness = nothing | beginning | edited

fn Trial.next_book(self, edit rng: random.Rng, earlier: [List<Text>]) -> List<Text> {
  title = "backup {earlier.size}"
  var pieces = pages(title, @length)
  match @likeness {
    :nothing => {}
    :beginning => {
      shared = rng.below(@length)
      pieces = pages("all", shared) + pages(title, @length - shared)
    }
    :edited => for at in 0..@length - 1 {
      if earlier.last() is some(last) and rng.below(3) > 0 { pieces[at] = last[at] }
    }
  }

  pieces
}

// Returns the pieces of each backup.
fn Trial.play(self, edit state: State) -> List<List<Text>> {
  var network = Network { rng: random.new(@seed) }, books = List<List<Text>>()
  for backup in 0..@history + @backups {
    books.push(@next_book(edit network.rng, books))
    texts = upload(7, books[backup])
    for text in texts {
      network.carry(text, if backup < @history { 0 } else { 30 })
    }

    // The server can't ask for a backup that it has never heard of.
    network.carry(texts[@length - 1], loss_percent: 0)
    if backup < @history { network.deliver(edit state, delays: false) }
    network.now += 24h * network.rng.below(3)
  }

  network.answer_requests(edit state, books.map(pieces => upload(7, pieces)), @good_rounds)
  books
}

test "over a bad network, repeats recover every backup, and no other book is made" (
  seed: u64,
  backups: Backups,
  length: Length,
) {
  set_time_limit(120s)
  var state = State.new()
  books = Trial { seed, history: 0, backups, length, likeness: :beginning }.play(edit state)
  expect_recovered(edit state, books)
}

test "repeats recover long backups that are each an edit of the one before" (seed: u64) {
  set_time_limit(120s)
  var state = State.new()
  trial = Trial { seed, history: 5, backups: 3, length: 20, likeness: :edited, good_rounds: 6 }
  books = trial.play(edit state)
  expect_recovered(edit state, books)
}

test "repeats recover backups that share no piece, with more of them than a slot holds" (
  seed: u64,
  length: ShortLength,
) {
  set_time_limit(120s)
  (history, backups) = each((20, 4), (4, 16))
  var state = State.new()
  books = Trial { seed, history, backups, length, likeness: :nothing }.play(edit state)
  expect_recovered(edit state, books)
}

test "repeats recover backups that share pieces, with more of them than a slot holds" (seed: u64) {
  set_time_limit(120s)
  var state = State.new()
  likeness = each(Likeness.beginning, Likeness.edited)
  trial = Trial { seed, history: 24, backups: 3, length: 14, likeness, good_rounds: 8 }
  books = trial.play(edit state)
  expect_recovered(edit state, books)
}

test "a backup that shares pieces with many books is listed until it's sent whole" (
  seed: u64,
  length: ShortLength,
) {
  set_time_limit(120s)
  var state = State.new()
  books = Trial { seed, history: 20, backups: 4, length, likeness: :beginning }.play(edit state)
  expect pending_lines(edit state).is_empty() == (saved_texts(state).size == books.size)

  for at, pieces in books[20..] {
    receive_parts(edit state, 24h * (365 + at), upload(7, pieces), all_parts(length))
  }

  expect_recovered(edit state, books)
}

// ## Additions

// The backups share a reference and a part count, and any one text of each gets through at first.
fn recover_a_chain(seed: u64, backups: Size, length: Size) {
  var state = State.new(), network = Network { rng: random.new(seed) }
  var uploads = List<List<Text>>(), books = List<List<Text>>()
  for backup in 0..=backups {
    pieces = pages("backup {backup}", length)
    base = books.last()?.join("")
    uploads.push(if base is some(text) { addition(7, text, pieces) } else { upload(7, pieces) })
    books.push([base else ""] + pieces)
    safe = network.rng.below(length)
    for at, text in uploads[backup] {
      network.carry(text, if at == safe { 0 } else { 30 })
    }

    network.now += 168h
  }

  network.answer_requests(edit state, uploads, good_rounds: 5)
  expect_recovered(edit state, books)
}

test "over a bad network, repeats recover a chain of additions" (
  seed: u64,
  backups: Backups,
  length: Length,
) {
  set_time_limit(120s)
  recover_a_chain(seed, backups, length)
}

test "an upload that's whole once the waiting additions are set aside is tried" {
  recover_a_chain(u64.max_value(), backups: 4, length: 16)
}
