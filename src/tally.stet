// Keeps track of which cycles the cylinders' totals are for, so that none is left out or taken
// twice.
import ./cycles { CycleRange }
import ./cylinders { Health, Totals }
import ./firings { Firing, Firings }

// Both lists have an item for each cylinder, in the order that they first fire.
pub type Tally {
  pub readonly cycles: CycleRange,
  pub readonly totals: List<Totals>,
  pub readonly dealt: ProofOnly<List<List<Firing>>>,
}
  claim @cycles.first <= @cycles.end and @dealt.size == @totals.size
  claim every slot, own in @dealt {
    own.size == @cycles.end - @cycles.first and @totals[slot].counts(own)
  }

// An empty one, that's ready for the cycle `first`.
pub fn Tally.new(first: Size, count: Size) -> Tally {
  claim result.is_for(CycleRange { first, end: first }, count)

  Tally {
    cycles: CycleRange { first, end: first },
    totals: List.filled(count, Totals()),
    dealt: proof_only(range_list(0, count).map(_ => List<Firing>())),
  }
}

// Deals out some of the cycles that were judged among `count` cylinders.
pub fn Tally.of(judged: Firings, cycles: CycleRange, count: Size) -> Tally {
  spec start = (cycles.first - judged.first_cycle) * count

  // Each cylinder gets the firing at its own place in each of those cycles.
  claim result.is_for(cycles, count)
  claim every slot, own in result.dealt {
    identical(own, judged.spaced(start + slot, cycles.end - cycles.first, count))
  }

  size = cycles.end - cycles.first
  Tally {
    cycles,
    totals: cylinders.assign(judged, cycles.first - judged.first_cycle, size, count),
    dealt: proof_only(range_list(0, count).map(slot => judged.spaced(start + slot, size, count))),
  }
}

pub fn Tally.join(edit self, later: Tally) {
  // No cycle is left out between the two, or is in both.
  proved require later.cycles.first == @cycles.end, later.totals.size == @totals.size

  claim @is_for(CycleRange { first: old @cycles.first, end: later.cycles.end }, later.totals.size)
  claim every slot, own in @dealt { identical(own, (old @dealt)[slot] + later.dealt[slot]) }

  for slot, own in later.totals {
    // The cylinders that are done have the firings of both.
    invariant every i in 0..slot { @totals[i].counts(@dealt[i] + later.dealt[i]) }

    @totals[slot].add(own)
    proof cylinders.joining_counts_both(
      @totals[slot],
      (old @totals)[slot],
      own,
      @dealt[slot],
      later.dealt[slot],
    )
  }

  @cycles.end = later.cycles.end
  @dealt = proof_only(range_list(0, @dealt.size).map(slot => @dealt[slot] + later.dealt[slot]))
}

pub fn Tally.firings(self) -> Size {
  claim result == (@cycles.end - @cycles.first) * @totals.size

  var count: Size = 0
  for slot, own in @totals {
    invariant count == (@cycles.end - @cycles.first) * slot

    count += own.firings()
  }

  count
}

pub fn Tally.healths(self) -> List<Health>? {
  claim if result is some(healths) { @is_shown_by(healths) }

  healths = try cylinders.assess(@totals)
  prove every slot, health in healths { health.describes(@dealt[slot]) } by {
    cylinders.health_describes_firings(health, @totals[slot], @dealt[slot])
  }

  healths
}

// Whether each cylinder's counts, bands and verdict are those of the firings that it was dealt.
pub spec fn Tally.is_shown_by(self, healths: [Health]) -> Bool {
  healths.size == @dealt.size and every slot, health in healths {
    health.describes(@dealt[slot]) and health.has_fair_verdict()
  }
}

pub spec fn Tally.is_for(self, cycles: CycleRange, count: Int) -> Bool {
  @cycles == cycles and @totals.size == count
}
