// Steps of the proofs about parcels.
part of lots

// The lots that come after the first `count` plants make no difference.
proof fn rest_is_ignored(line: [Lot], size: Size, count: Int) {
  require size <= line.size and count <= line[..size].sum(it => it.plants)
  claim every total: Total {
    if total is :by_day(source, raised, day) {
      ready_among(line, count, source, raised, day)
        == ready_among(line[..size], count, source, raised, day)
    }
  }

  if size < line.size { rest_is_ignored(line[..line.size - 1], size, count) }
}

proof fn is_among_all(lots: [Lot], taken: Int, more: Int, source: Int, raised: Raised, day: Int) {
  claim ready_after(lots, taken, more, source, raised, day) <= ready_in(lots, source, raised, day)
}
