// Saves a trace of each copy that a slot lets go, and reads those back as a pile's history.
part of state

// `piece` finds a piece's traces by its slot, the CRC-32 of its body, and its checksum.
data TraceIndexes { piece: store.Index<(SlotId, u32, Int)> }

TraceIndexes is store.Indexes<TraceKey, Trace> {
  fn add_keys(edit self, key: TraceKey, trace: Trace) {
    @piece.add((slot_of_trace(key), trace.body_sum, checksum_in_key(trace.checksum)))
  }
}

fn SlotId.sums_key(self, piece: Piece) -> (SlotId, u32, Int) {
  (self, crc.crc32(0, piece.body), checksum_in_key(piece.checksum))
}

pub fn State.save_trace(edit self, slot: SlotId, held: Held) {
  // A copy that was passed again has a trace already, and an older one may have another rank.
  if @trace_of_copy(slot, held.piece, held.sent) is some(earlier) {
    @traces.remove(slot.pile.trace_key(earlier.order()))
  }

  @traces.put(slot.pile.trace_key(held.order(slot.index)), trace_of(slot.index, held))
}

fn State.trace_of_copy(self, slot: SlotId, piece: Piece, sent: Moment) -> Trace? {
  tied = slot.tie_key(sent)
  traces = @traces.all_with_key(it => it.piece, slot.sums_key(piece)).under(tied).values()
  traces.first_where(trace => trace.is_of(piece))
}

// Returns the traces of all of a piece's copies.
fn State.traces_of(self, slot: SlotId, piece: Piece) -> List<Trace> {
  traces = @traces.all_with_key(it => it.piece, slot.sums_key(piece)).values()
  traces.filter(trace => trace.is_of(piece))
}

// Forgets the pending copies that were let go, if they were sent before `cutoff` or there's none.
// A pending piece's latest copy is always held, so the pile shows which pieces those are.
pub fn State.drop_traces(edit self, id: PileId, pile: Pile, cutoff: Moment?) {
  for index, slot in pile.slots {
    for piece in slot.pending_pieces() {
      for trace in @traces_of(id.slot(index), piece) {
        if cutoff is some(time) and trace.sent >= time { continue }
        @traces.remove(id.trace_key(trace.order()))
      }
    }
  }
}

// Returns the rank of a copy that's arriving. It goes after the others with its time and part
// number, unless it's one of them that was let go.
pub fn State.rank_for(self, slot: SlotId, pile: Pile, piece: Piece, sent: Moment) -> Int {
  if @trace_of_copy(slot, piece, sent) is some(trace) { return trace.rank }

  tied = slot.tie_key(sent)
  ranks = @traces.all().under(tied).reversed().limit(1).values().map(trace => trace.rank)
    + pile.slots[slot.index].copies.filter(held => held.sent == sent).map(held => held.rank)
  (ranks.max() else 0) + 1
}

// Looks up the history of a pile, which may have changed since it was saved. If a way is given,
// that goes back to the first copy of each of its pending pieces.
pub fn State.history(self, id: PileId, pile: Pile, way: [Piece] = []) -> History {
  traces = @traces_near(id, pile, way)
  closings = pile.slots[id.count - 1].copies.filter(held => not held.is_joined)
  checksums =
    closings.filter_map(held => held.piece.checksum) + traces.filter_map(each => each.checksum)
  History {
    traces,
    book_checksums: Set.of(checksums.filter(checksum => @has_book_in(id, checksum))),
  }
}

fn State.has_book_in(self, id: PileId, checksum: u32) -> Bool {
  @retired.closes_a_book(id, checksum)
    or @slots.read(id.closing_slot().key(), slot => slot.closes_a_book(checksum)) == true
}

// Returns the traces on each side of each copy that's held, or is of one of the way's pending
// pieces, as far as its burst could reach. The rest aren't read, so a long history doesn't slow a
// pile down.
fn State.traces_near(self, id: PileId, pile: Pile, way: [Piece]) -> List<Trace> {
  prefix = id.key()
  if @traces.count_under(prefix) == 0 { return [] }

  var keys = @gaps_with_held(id, pile)
  for index, piece in way {
    if pile.slots[index].has_joined(piece) { continue }
    keys += @traces_of(id.slot(index), piece).map(trace => id.trace_key(trace.order()))
  }

  keys.sort()

  // A walk that meets the one before it would find nothing more.
  var earlier = Set<Trace>(), later = Set<Trace>()
  for key in keys {
    for row in @traces.all().under(prefix).before(key).reversed().limit(id.count) {
      if not earlier.add(row.value()) { break }
    }
  }

  for key in reverse keys {
    for row in @traces.all().under(prefix).from(key).limit(id.count) {
      if not later.add(row.value()) { break }
    }
  }

  earlier.union(later).keys()
}

// Returns one key from each gap between the pile's traces in which a copy that's held was sent.
fn State.gaps_with_held(self, id: PileId, pile: Pile) -> List<TraceKey> {
  held = pile.places().map(place => pile.held(place).order(place.slot))
  var keys = List<TraceKey>(), gap_end: SendOrder? = none
  for order in held.sorted() {
    if gap_end is some(end) and order <= end { continue }

    key = id.trace_key(order)
    keys.push(key)
    next = @traces.all().under(id.key()).from(key).limit(1).values()
    if next.is_empty() { break }
    gap_end = next[0].order()
  }

  keys
}
