// Lemmas for the report's proofs.

part of replay

// Only the waits after this rank are longer than its delay, and it and they all exceed any less.
proof fn ranks_the_waits(waits: [Wait], delays: [Int], rank: Int) {
  require is_permutation(delays, waits.map(wait => delay_of(wait))) and delays.is_sorted()
  require 0 <= rank < delays.size
  claim waits.count(wait => delay_of(wait) > delays[rank]) < delays.size - rank
  claim every less in 0..delays[rank] {
    waits.count(wait => delay_of(wait) > less) >= delays.size - rank
  } by {
    counts_the_longer(waits, delays, rank, less)
  }

  counts_the_longer(waits, delays, rank + 1, delays[rank])
}

proof fn counts_the_longer(waits: [Wait], delays: [Int], at: Int, limit: Int) {
  require is_permutation(delays, waits.map(wait => delay_of(wait))) and 0 <= at <= delays.size
  claim waits.count(wait => delay_of(wait) > limit)
    == delays[..at].count(delay => delay > limit) + delays[at..].count(delay => delay > limit)
}
