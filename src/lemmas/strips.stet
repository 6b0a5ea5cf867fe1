part of strips

proof fn starts_of_stretch(stretches: [Span], teeth: Int, at: Int) {
  require 0 <= at < stretches.size, teeth > 0

  spec first = starts_in(stretches[..at], teeth).size
  claim every cycle in first..starts_in(stretches[..at + 1], teeth).size {
    starts_in(stretches, teeth).get(cycle) == stretches[at].start + (cycle - first) * teeth
  }

  prove stretches == stretches[..at + 1] + stretches[at + 1..]
  prove starts_in(stretches[..at + 1], teeth)
    == starts_in(stretches[..at], teeth) + stretches[at].starts(teeth)
}
