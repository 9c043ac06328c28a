// Saves each phone's books, and finds them by number or as an addition's base.
part of state

const max_books_per_phone = 10_000

data BookIndexes { checksum: store.Index<(Phone, u32)> }

BookIndexes is store.Indexes<BookKey, Book> {
  fn add_keys(edit self, key: BookKey, book: Book) {
    (phone, _) = key
    @checksum.add((phone, book.checksum))
  }
}

// A book is a new base if the phone had none with its checksum until now.
pub data Added { number: Int, is_new_base: Bool }

pub fn State.add_book(edit self, phone: Phone, take book: Book) -> Added {
  is_new_base = @base(phone, book.checksum) is none
  if is_new_base {
    for id in @piles_adding_to(phone, [book.checksum]) { @save_waiting_ways(id) }
  }

  Added { number: @save_book(phone, book), is_new_base }
}

// Returns the book's number. A book that the phone already has keeps the one that it had, and
// takes the later of the two times.
fn State.save_book(edit self, phone: Phone, take book: Book) -> Int {
  claim if fails { @is_at_a_quota(phone) }
  claim @has_piles_of(old self) and @has_books_of(old self)
  claim if succeeds {
    @books.row((phone, result)) is some(saved)
      and saved.text == (old book).text
      and saved.checksum == (old book).checksum
  }

  claim if (old self).has_text(phone, (old book).text) {
    succeeds and (old @books).row((phone, result)) is not none
  }

  // It never looks older than this backup, or than it did before.
  claim if succeeds {
    before = (old @books).row((phone, result)) else old book
    @books.row((phone, result))?.sent == max(before.sent, (old book).sent)
  }

  claim every key: BookKey {
    (owner, _) = key
    @books.row(key) == (old @books).row(key) or (owner == phone and @books.row(key) == old book)
  }

  claim if succeeds {
    every key: BookKey {
      key == (phone, result) or @books.row(key) == (old @books).row(key)
    }
  }

  for (_, number) in @books.all_with_key(it => it.checksum, (phone, book.checksum)).keys() {
    saved = @books.get((phone, number)) else panic("the index has just named it")
    if saved.text != book.text { continue }
    if book.sent > saved.sent { @books.put((phone, number), book) }
    return number
  }

  number = @books.count_under(phone) + 1
  if number > max_books_per_phone { fail Rejection.full }
  @books.insert((phone, number), book)
  number
}

pub fn State.book(self, id: BookId) -> Book { @books.get(id.key()) else fail Rejection.missing }

// Looks up the books that a pile's pending additions name.
pub fn State.bases(self, phone: Phone, pile: Pile) -> Bases {
  claim every checksum: u32 {
    if result.by_checksum.get(checksum) is some(base) { @has_base(phone, checksum, base) }
  }

  claim every closing: Piece {
    if pile.slots[pile.slots.size - 1].is_pending(closing) and closing.base is some(checksum) {
      @has_base(phone, checksum, result.by_checksum.get(checksum))
    }
  }

  var bases = Bases {}
  closings = pile.pending_closings()
  for at, closing in closings {
    invariant every done in closings[..at] {
      if done.base is some(sum) { bases.by_checksum.has(sum) or not @has_checksum(phone, sum) }
    }

    checksum = closing.base else continue
    if @base(phone, checksum) is some(base) { bases.by_checksum[checksum] = base }
  }

  bases
}

// Returns none if none of the phone's books has this checksum.
fn State.base(self, phone: Phone, checksum: u32) -> Base? {
  claim @has_base(phone, checksum, result)

  keys = @books.all_with_key(it => it.checksum, (phone, checksum)).keys()
  prove every key in keys {
    (owner, number) = key
    owner == phone and @books.row((phone, number))?.checksum == checksum
  }

  if keys.size > 1 { return :several }
  (_, number) = try keys.first()
  size = @books.read((phone, number), book => book.text.size)
  :one(number, size else panic("the index has just named it"))
}

// Describes each of a phone's books, given its number.
pub fn State.map_books(self, phone: Phone, describe: fn(Int, Book) -> Text) -> List<Text> {
  var lines = List<Text>()
  for row in @books.all().under(phone) {
    (_, number) = row.key()
    lines.push(describe(number, row.value()))
  }

  lines
}
