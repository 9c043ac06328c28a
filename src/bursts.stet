// A phone sends an upload's parts in order, one soon after another, and does the same with repeats.
// So such a run, which is called a burst, is most likely all from one upload. That's only a guess,
// which decides what to try first, what to ask for and a book's time, and never whether a book is
// right.
import ./fragment { Piece }
import ./history { History, Trace }
import ./pile { Pile, Place }

const max_pause = 1h

// Its places are in order of part number, with at most one for each part. It ends a book if its
// closing fragment has the checksum of one that was joined in this pile.
pub data Burst { places: List<Place>, let_go: List<Trace> = [], ends_a_book: Bool = false }

// Whether the burst has the way's closing fragment, or else has nothing that isn't in the way.
pub fn Burst.is_of(self, pile: Pile, way: [Piece]) -> Bool {
  own = @places.filter(place => pile.held(place).piece == way[place.slot])
  own_let_go = @let_go.filter(trace => trace.is_of(way[trace.slot]))
  own.last()?.slot == way.size - 1
    or own_let_go.last()?.slot == way.size - 1
    or (own.size == @places.size and own_let_go.size == @let_go.size)
}

// A fragment that the phone has sent, and what's left of it.
data Entry { sent: Moment, slot: Size, rank: Int, checksum: u32?, kept: Kept }
type Kept = held(Place) | let_go(Trace)

// Returns the bursts that the pile holds some of, earliest first. Every fragment that's held is in
// exactly one.
pub fn split(pile: Pile, history: History) -> List<Burst> {
  var bursts = split_all(pile, history)
  bursts.retain(burst => not burst.places.is_empty())
  bursts
}

// Returns the bursts that have been wholly let go as well.
pub fn split_all(pile: Pile, history: History) -> List<Burst> {
  var bursts = List<Burst>()
  all = entries(pile, history)
  for at, entry in all {
    if at == 0 or not follows(all[at - 1], entry) { bursts.push(Burst { places: [] }) }

    edit burst = bursts[bursts.size - 1]
    match entry.kept {
      :held(place) => burst.places.push(place)
      :let_go(trace) => burst.let_go.push(trace)
    }

    if entry.checksum is some(checksum) { burst.ends_a_book = history.has_book(pile, checksum) }
  }

  bursts
}

// Returns the fragments in the order that they were sent.
fn entries(pile: Pile, history: History) -> List<Entry> {
  var found = List<Entry>()
  for trace in history.traces {
    // The gateway may have passed this very one again.
    copies = pile.slots[trace.slot].copies
    if copies.any(held => held.sent == trace.sent and trace.is_of(held.piece)) { continue }
    found.push(Entry {
      sent: trace.sent,
      slot: trace.slot,
      rank: trace.rank,
      checksum: trace.checksum,
      kept: :let_go(trace),
    })
  }

  for place in pile.places() {
    held = pile.held(place)
    found.push(Entry {
      sent: held.sent,
      slot: place.slot,
      rank: held.rank,
      checksum: held.piece.checksum,
      kept: :held(place),
    })
  }

  found.sort_by(entry => (entry.sent, entry.slot, entry.rank))
  found
}

fn follows(earlier: Entry, later: Entry) -> Bool {
  later.slot > earlier.slot and later.sent - earlier.sent <= max_pause
}
