// The latest reading and the spells since, for the claims to use. The code finds these for itself,
// in forecast.estimate_of, and none of this is built into the page.
import ./curve { Curve }
import ./gauge { TrustedPaces }
import ./journal { Entry, Microns }
import ./setup { Grit, Setup }

// The latest reading is the one that stands last in the log, whenever it was typed.
spec fn position(entries: [Entry]) -> Size? {
  entries.find_last_where(entry => entry.event is :reading(_))
}

pub spec fn reading(entries: [Entry]) -> Microns? {
  if entries[try position(entries)].event is :reading(measured) { measured } else { none }
}

// With no reading, these are all of the spells.
pub spec fn spells_since(entries: [Entry]) -> [Setup] {
  entries[(position(entries) else 0)..].filter_map(entry => if entry.event is :spell(used) {
    some(used)
  } else {
    none
  })
}

// There's a reading, and the latest is within tolerance.
pub spec fn is_on_curve(entries: [Entry], goal: Curve) -> Bool {
  reading(entries) is some(measured) and (measured - goal.depth()).abs() <= goal.leeway()
}

// The spells since that have no trusted pace, and so could have done anything to the depth.
pub spec fn blind_spells(entries: [Entry], trusted: TrustedPaces) -> [Setup] {
  spells_since(entries).filter(used => trusted.of(used) is none)
}

// How many of those used 220 grit or coarser.
pub spec fn blind_coarse_count(entries: [Entry], trusted: TrustedPaces) -> Int {
  blind_spells(entries, trusted).count(used => Int(used.grit) <= Int(Grit.grit_220))
}
