// What the proofs mean by a trace's stored packets, and why they stay the same.
part of state

// A trace's packets, as they're stored.
pub spec fn State.packets_of(self, id: Text) -> [Packet] {
  @join_batches(id, @batches.count_in(:under(id)))
}

// The packets in a trace's first `count` batches.
spec fn State.join_batches(self, id: Text, count: Int) -> [Packet] {
  if count <= 0 or count > Int.max_value() { return [] }
  batch = @batches.row((id, count - 1)) else return @join_batches(id, count - 1)
  @join_batches(id, count - 1) + batch.packets
}

spec fn State.has_batches_of(self, other: State, id: Text) -> Bool {
  @batches.count_in(:under(id)) == other.batches.count_in(:under(id)) and every position: Int {
    if 0 <= position <= Int.max_value() {
      @batches.row((id, position)) == other.batches.row((id, position))
    }
  }
}

pub proof fn same_batches_hold_same_packets(a: State, b: State, id: Text) {
  require a.has_batches_of(b, id)
  claim a.packets_of(id) == b.packets_of(id)
}

proof fn same_batches_join_alike(a: State, b: State, id: Text, count: Int) {
  require count > Int.max_value()
    or every i in 0..count { a.batches.row((id, i)) == b.batches.row((id, i)) }
  claim a.join_batches(id, count) == b.join_batches(id, count)

  if 0 < count <= Int.max_value() { same_batches_join_alike(a, b, id, count - 1) }
}
