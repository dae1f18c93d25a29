// Lemmas for the predictor's proofs.

part of gaps

// The gaps that lasted at least `length` are those of `sorted` from `at` on.
proof fn counts_the_longest(gaps: Gaps, length: Int, at: Int) {
  require 0 <= at <= gaps.sorted.size
  require every index, gap in gaps.sorted { (gap < length) == (index < at) }
  claim gaps.lasting(length) == gaps.sorted.size - at

  count_join(gaps.sorted[..at], gaps.sorted[at..], gap => gap >= length)
}

// So for any length, the count says where in `sorted` those gaps begin.
proof fn lasting_by_rank(gaps: Gaps) {
  claim every length: Int {
    0 <= gaps.lasting(length) <= gaps.sorted.size and every index, gap in gaps.sorted {
      (gap < length) == (index < gaps.sorted.size - gaps.lasting(length))
    }
  } by {
    counts_the_longest(gaps, length, gaps.sorted.partition_point(gap => gap < length))
  }
}
