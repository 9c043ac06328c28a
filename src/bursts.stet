// A phone sends an upload's parts in order, one soon after another, and does the same with repeats.
// So such a run, which is called a burst, is most likely all from one upload. That's only a guess,
// which decides what to try first, what to ask for and a book's time, and never whether a book is
// right.
import ./fragment { Piece }
import ./history { History, Trace }
import ./pile { Pile, Place, SendOrder }

const max_pause = 1h

// One sending of a fragment, whether the pile still holds it or has let it go.
pub type SentCopy {
  pub readonly order: SendOrder,
  pub readonly checksum: u32?,
  pub readonly base: u32?,
  kept: Kept,
}

type Kept = held(Place) | let_go(Trace)

pub fn SentCopy.is_in(self, pile: Pile, way: [Piece]) -> Bool {
  piece = way[@order.slot]
  match @kept {
    :held(place) => pile.held(place).piece == piece
    :let_go(trace) => trace.is_of(piece)
  }
}

// Its copies are in order of part number, with at most one for each part, and `places` says where
// the pile has those that it holds. It ends a book if its closing fragment has the checksum of one
// that was joined in this pile.
pub data Burst { copies: List<SentCopy> = [], places: List<Place> = [], ends_a_book: Bool = false }

// Whether the burst has the way's closing fragment, or else has nothing that isn't in the way.
pub fn Burst.is_of(self, pile: Pile, way: [Piece]) -> Bool {
  last = @copies[@copies.size - 1]
  (last.checksum is not none and last.is_in(pile, way))
    or @copies.all(each => each.is_in(pile, way))
}

// Whether the burst is from an upload that isn't joined yet. A joined piece in it is most likely
// one that two backups share.
pub fn Burst.is_unfinished(self, pile: Pile) -> Bool {
  not @ends_a_book and @places.any(place => not pile.held(place).is_joined)
}

pub spec fn has_only_strays(pile: Pile, held_bursts: [Burst]) -> Bool {
  every burst in held_bursts {
    burst.ends_a_book or every place in burst.places {
      pile.slots.get(place.slot)?.copies.get(place.position)?.is_joined == true
    }
  }
}

// Returns the bursts that the pile holds some of, earliest first. Every fragment that's held is in
// exactly one.
pub fn split(pile: Pile, history: History) -> List<Burst> {
  var bursts = split_all(pile, history)
  bursts.retain(burst => not burst.places.is_empty())
  bursts
}

// Returns the bursts that have been wholly let go as well.
pub fn split_all(pile: Pile, history: History) -> List<Burst> {
  var bursts = List<Burst>()
  all = copies_as_sent(pile, history)
  for at, each in all {
    if at == 0 or not follows(all[at - 1].order, each.order) { bursts.push(Burst {}) }

    edit burst = bursts[bursts.size - 1]
    burst.copies.push(each)
    if each.kept is :held(place) { burst.places.push(place) }
    if each.checksum is some(checksum) { burst.ends_a_book = history.has_book(pile, checksum) }
  }

  bursts
}

fn copies_as_sent(pile: Pile, history: History) -> List<SentCopy> {
  var found = List<SentCopy>()
  for trace in history.traces {
    // The gateway may have passed this very one again.
    copies = pile.slots[trace.slot].copies
    if copies.any(held => held.sent == trace.sent and trace.is_of(held.piece)) { continue }
    found.push(SentCopy {
      order: trace.order(),
      checksum: trace.checksum,
      base: trace.base,
      kept: :let_go(trace),
    })
  }

  for place in pile.places() {
    held = pile.held(place)
    found.push(SentCopy {
      order: held.order(place.slot),
      checksum: held.piece.checksum,
      base: held.piece.base,
      kept: :held(place),
    })
  }

  found.sort_by(each => each.order)
  found
}

fn follows(earlier: SendOrder, later: SendOrder) -> Bool {
  later.slot > earlier.slot and later.sent - earlier.sent <= max_pause
}
