// Finds a phone's newest book, which is the one that its receipt names.
part of state

// Returns the book to restore, or none if the phone has no books.
pub fn State.newest_book(self, phone: Phone) -> Book? {
  claim if result is some(book) {
    any number: Int {
      @is_newest(phone, number) and @book_at(BookId { phone, number }) == book
    }
  } else {
    every number: Int { @book_at(BookId { phone, number }) is none }
  }

  // Thousands of long books may have one time, so they aren't compared in pairs. In order of text,
  // those that begin with a book come straight after it.
  var numbers = @latest_books(phone)
  numbers.sort_with((one, other) => @sorts_before(phone, one, other))
  prove every number: Int { numbers.has(number) == @is_latest(phone, number) }
  prove every one in 0..numbers.size, other in one..numbers.size {
    not @text_at(phone, numbers[other]).less(@text_at(phone, numbers[one]))
  }

  var newest: Int? = none, last_kept: Int? = none
  for at, number in reverse numbers {
    invariant if last_kept is some(kept) {
      at < numbers.size
        and @is_latest(phone, kept)
        and not @is_passed_over(phone, kept)
        and @text_at(phone, numbers[at]).is_prefix_of(@text_at(phone, kept))
    } else {
      at == numbers.size
    }

    invariant if newest is some(best) {
      @is_latest(phone, best)
        and not @is_passed_over(phone, best)
        and every done in numbers[at..] { done <= best or @is_passed_over(phone, done) }
    } else {
      at == numbers.size
    }

    if last_kept is some(other) and @is_beginning_of(phone, number, other) { continue }
    prove every later in at + 1..numbers.size {
      if @text_at(phone, number).is_prefix_of(@text_at(phone, numbers[later])) {
        @text_at(phone, number).is_prefix_of(@text_at(phone, numbers[at + 1]))
      }
    } by {
      beginnings_sort_together(
        @text_at(phone, number),
        @text_at(phone, numbers[at + 1]),
        @text_at(phone, numbers[later]),
      )
    }

    prove every other: Int {
      if @is_latest(phone, other) and @is_extended_by(phone, number, other) {
        any later in at + 1..numbers.size { numbers[later] == other }
      }
    } by {
      if @is_extended_by(phone, number, other) {
        less_past(@text_at(phone, number), @text_at(phone, other), @text_at(phone, number).size)
      }
    }

    prove every other: Int {
      if @is_latest(phone, other) { not @is_extended_by(phone, number, other) }
    }

    proof passed_over_for_a_latest(self, phone, number)
    prove not @is_passed_over(phone, number)
    last_kept = number
    newest = max(number, newest else number)
  }

  @books.get((phone, try newest))
}

// Returns the numbers of the phone's books that have the latest time.
fn State.latest_books(self, phone: Phone) -> List<Int> {
  claim every number: Int { result.has(number) == @is_latest(phone, number) }
  claim if result.is_empty() {
    every number: Int { @book_at(BookId { phone, number }) is none }
  }

  var numbers = List<Int>(), latest = Moment.epoch()
  keys = @books.keys_in(:under(phone))
  for at, key in keys {
    invariant numbers.is_empty() == (at == 0)
    invariant every number in numbers { @books.row((phone, number))?.sent == latest }
    invariant every done in keys[..at] {
      (_, number) = done
      @books.row(done) is some(book)
        and (book.sent < latest or (book.sent == latest and numbers.has(number)))
    }

    (_, number) = key
    sent = @books.read(key, book => book.sent) else panic("the table has just named it")
    if numbers.is_empty() or sent > latest {
      numbers = [number]
      latest = sent
    } else if sent == latest {
      numbers.push(number)
    }
  }

  numbers
}

fn State.sorts_before(self, phone: Phone, one: Int, other: Int) -> Bool {
  claim result == @text_at(phone, one).less(@text_at(phone, other))

  @compare_texts(phone, one, other, (first, second) => first < second)
}

fn State.is_beginning_of(self, phone: Phone, one: Int, other: Int) -> Bool {
  claim result == @is_extended_by(phone, one, other)

  @compare_texts(phone, one, other, (start, whole) => {
    start.size < whole.size and whole.starts_with(start)
  })
}

// Reads two books' texts without copying them.
fn State.compare_texts(self, phone: Phone, one: Int, other: Int, f: fn(Str, Str) -> Bool) -> Bool {
  @books.read((phone, one), first => {
    @books.read((phone, other), second => f(first.text, second.text)) else panic("no such book")
  }) else panic("no such book")
}

// ## What the claims say

spec fn State.text_at(self, phone: Phone, number: Int) -> [u8] {
  book = @books.row((phone, number)) else return []
  book.text.bytes
}

spec fn State.is_extended_by(self, phone: Phone, number: Int, other: Int) -> Bool {
  @text_at(phone, number).size < @text_at(phone, other).size
    and @text_at(phone, number).is_prefix_of(@text_at(phone, other))
}

// Whether the phone has this book, and none with a later time.
spec fn State.is_latest(self, phone: Phone, number: Int) -> Bool {
  @books.row((phone, number)) is some(book) and every other: Int {
    if @books.row((phone, other)) is some(rival) { rival.sent <= book.sent }
  }
}

// Whether the book's whole text is only the beginning of another with the same time.
pub spec fn State.is_passed_over(self, phone: Phone, number: Int) -> Bool {
  @books.row((phone, number)) is some(book) and any other: Int {
    @books.row((phone, other)) is some(longer)
      and longer.sent == book.sent
      and longer.text.size > book.text.size
      and book.text.bytes.is_prefix_of(longer.text.bytes)
  }
}

// Whether it's the highest number among the books with the latest time that aren't passed over.
pub spec fn State.is_newest(self, phone: Phone, number: Int) -> Bool {
  @is_latest(phone, number) and not @is_passed_over(phone, number) and every other: Int {
    if other > number and @is_latest(phone, other) { @is_passed_over(phone, other) }
  }
}

// ## Lemmas

proof fn passed_over_for_a_latest(state: State, phone: Phone, number: Int) {
  require state.is_latest(phone, number)
  claim state.is_passed_over(phone, number) == any other: Int {
    state.is_latest(phone, other) and state.is_extended_by(phone, number, other)
  }
}

proof fn beginnings_sort_together(start: [u8], between: [u8], whole: [u8]) {
  claim if start.is_prefix_of(whole) and not between.less(start) and not whole.less(between) {
    start.is_prefix_of(between)
  }
}
