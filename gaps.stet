// Learns the lengths of recent quiet gaps, and predicts whether the present one will last.
//
// In bursty traffic most gaps are the short ones inside a burst, so their average says little. What
// tells a lull from those is how long it has lasted already. So each prediction asks: of the recent
// gaps that got this far, how many went on long enough for the chore?

part proofs/gaps

import ./ticks { Ticks }

pub type Window = Int where 1 <= it <= 1 << 32
pub type Percent = Int where 0 <= it <= 100

pub type Gaps {
  pub readonly window: Window,
  recent: List<Ticks> = [],  // A ring, once it's full.
  oldest: Size = 0,
  sorted: List<Ticks> = [],
}
  claim @recent.size <= @window and (@oldest == 0 or @oldest < @recent.size == @window)

  // Predictions read `sorted`, which has the remembered gaps and no others.
  claim is_permutation(@sorted, @recent) and @sorted.is_sorted()

// The gaps that are remembered, oldest first.
pub spec fn Gaps.remembered(self) -> [Ticks] { @recent[@oldest..] + @recent[..@oldest] }

// What's remembered once another gap has ended.
pub spec fn Gaps.remembered_after(self, gap: Int) -> [Int] {
  (if @recent.size < @window { @remembered() } else { @remembered()[1..] }) + [gap]
}

pub fn Gaps.new(window: Window) -> Gaps {
  claim result.window == window and result.remembered().is_empty()

  Gaps { window }
}

// Remembers a gap that has ended, and forgets the oldest one if the window is full.
pub fn Gaps.record(edit self, gap: Ticks) {
  claim @remembered() == (old self).remembered_after(gap) and @window == old @window

  at = @count_below(gap)
  if @recent.size < @window {
    @recent.push(gap)
    @sorted.insert(at, gap)
    return
  }

  forgotten = @count_below(@recent[@oldest])
  prove forgotten < @sorted.size and @sorted[forgotten] == @recent[@oldest]
  @recent[@oldest] = gap
  @oldest = if @oldest + 1 < @window { @oldest + 1 } else { 0 }

  // Only the lengths between the old gap's and the new one's have to move.
  if at <= forgotten {
    @sorted.copy_items(at, at + 1, forgotten - at)
    @sorted[at] = gap
  } else {
    @sorted.copy_items(forgotten + 1, forgotten, at - 1 - forgotten)
    @sorted[at - 1] = gap
  }
}

// Whether a chore of `length` is likely to fit in a gap that has lasted `quiet` so far.
//
// It is if, of the remembered gaps that lasted longer, at least `confidence` percent had room for
// it. A gap that outlasts them all is expected to go on for as long again as it has outlasted them.
// With a confidence of 0, everything fits.
pub spec fn Gaps.is_likely_to_fit(self, quiet: Int, length: Int, confidence: Int) -> Bool {
  if confidence == 0 { return true }
  longer = @lasting(quiet + 1)
  if longer == 0 { return quiet >= length and @lasting(quiet - length + 1) == 0 }
  @lasting(quiet + length) * 100 >= longer * confidence
}

// How many of the remembered gaps lasted at least this long.
spec fn Gaps.lasting(self, length: Int) -> Int {
  opaque

  @recent.count(gap => gap >= length)
}

// Returns how long the present gap has to have lasted before a chore of `length` is likely to fit.
// That's `quiet`, which is how long it has lasted so far, if the chore is likely to fit at once.
pub fn Gaps.first_fit(self, quiet: Ticks, length: Ticks, confidence: Percent) -> Int {
  claim result >= quiet and @is_likely_to_fit(result, length, confidence)
  claim every earlier in quiet..result { not @is_likely_to_fit(earlier, length, confidence) }
  claim terminates

  if confidence == 0 { return quiet }

  var from = quiet
  loop {
    invariant every earlier in quiet..from { not @is_likely_to_fit(earlier, length, confidence) }
    decreases ticks.last_tick - from

    longer = @sorted.size - @count_below(from + 1)
    proof lasting_by_rank(self)
    if longer == 0 { return max(from, (@sorted.last() else 0) + length) }
    roomy = @sorted.size - @count_below(from + length)
    if roomy * 100 >= longer * confidence { return from }

    // Waiting never adds a roomy gap, so nothing fits until few enough are still in the running.
    few_enough = roomy * 100 / confidence
    prove every later in from..@sorted[@sorted.size - 1 - few_enough] {
      not @is_likely_to_fit(later, length, confidence)
    } by {
      // Until then, too many gaps are still in the running, and no more of them have room.
      prove @lasting(later + 1) > few_enough
      prove @lasting(later + length) <= roomy
    }

    from = @sorted[@sorted.size - 1 - few_enough]
  }
}

fn Gaps.count_below(self, length: Int) -> Size {
  claim result <= @sorted.size
  claim every at, gap in @sorted { (gap < length) == (at < result) }
  claim @lasting(length) == @sorted.size - result by { counts_the_longest(self, length, result) }

  @sorted.partition_point(gap => gap < length)
}
