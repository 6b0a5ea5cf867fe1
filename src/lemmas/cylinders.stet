part of cylinders

pub proof fn joining_counts_both(
  both: Totals,
  first: Totals,
  second: Totals,
  earlier: [Firing],
  later: [Firing],
) {
  require both.joins(first, second), first.counts(earlier), second.counts(later)
  claim both.counts(earlier + later)
}

proof fn stays_in_band(from_rpm: Int, rpm: F32) {
  require 0 <= from_rpm <= max_rpm, from_rpm % band_rpm == 0
  claim if F64(from_rpm) <= F64(rpm) <= F64(from_rpm + band_rpm - 1) { band_has(from_rpm, rpm) }
}

pub proof fn health_describes_firings(health: Health, totals: Totals, own: [Firing]) {
  require health.shows(totals), totals.counts(own)
  claim health.describes(own)
}
