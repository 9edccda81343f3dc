import ./helpers { Step, journal_of, one_millimeter }
import ./journal { Microns }

fn misses_after(depths: [Microns]) -> Bool {
  keeps_missing(journal_of(depths.map(depth => Step.measure(depth))).entries, one_millimeter)
}

test misses_after {
  []                                         => false
  [0, 1050, 1050, 950, 950, 1050, 950]       => false
  [0, 1050, 950, 1050, 950, 1050]            => true
  [0, 1050, 950, 1050, 950, 1050, 1050]      => true
  [0, 1050, 950, 1050, 950, 1050, 1000]      => false
  [0, 1050, 1000, 950, 1050, 950, 1050, 950] => false
}
