// How fast each set-up changes the depth, as learned from the progress credited to its spells.
import ./credit { nanometers_per_micron }
import ./fairness { unrounded }
import ./setup { Setup }

// A stroke slows down as the curve deepens, so only its latest stretches set its pace.
const remembered_stretches = 3

// With fewer spells than this, a pace would be mostly the gauge's error.
pub const least_spells = 3

// Nanometers a spell, which is negative for a set-up that flattens the curve. No spell can move the
// depth by more than the deepest reading.
pub type Pace = Int where -50_000_000 <= it <= 50_000_000

// A pace with nothing rounded, as so many nanometers in so many spells.
pub data Rate { nanometers: Int, spells: Int } where spells > 0

// The nanometers that this many spells make. They're rounded toward zero, and only once.
pub fn Rate.over(self, count: Int) -> Int { @nanometers * count / @spells }

// What one set-up's spells earned between two readings.
pub data Tally { spells: Size, nanometers: Int }

pub type Paces { tallies: Map<Setup, List<Tally>> }

pub fn Paces.new() -> Paces { Paces { tallies: Map() } }

pub fn Paces.learn(edit self, used: Setup, tally: Tally) {
  claim every other: Setup {
    @lessons(other) == (old self).lessons(other) + if other == used { [tally] } else { [] }
  }

  @tallies.get_or_insert(used, []).push(tally)
}

pub fn Paces.setups(self) -> List<Setup> { @tallies.keys() }

// What each stretch taught about this set-up, oldest first.
pub fn Paces.lessons(self, used: Setup) -> [Tally] {
  taught = @tallies.get(used) else return []
  taught
}

pub fn Paces.recent_lessons(self, used: Setup) -> [Tally] {
  taught = @lessons(used)
  taught[max(0, taught.size - remembered_stretches)..]
}

// This is `of` for claims to use, since its sums can't overflow.
pub spec fn Paces.exact(self, used: Setup) -> Int? {
  recent = @recent_lessons(used)
  spells = recent.sum(tally => tally.spells)
  if spells < least_spells { return none }
  pace = recent.sum(tally => tally.nanometers) / spells
  if -50_000_000 <= pace <= 50_000_000 { pace } else { none }
}

// This is none until there's enough to go on.
pub fn Paces.of(self, used: Setup) -> Pace? {
  claim result == @exact(used)

  recent = @recent_lessons(used)
  spells = recent.sum(tally => tally.spells)
  if spells < least_spells { return none }
  Pace.of(recent.sum(tally => tally.nanometers) / spells)
}

pub spec fn Paces.totals(self, used: Setup) -> (Int, Int) {
  recent = @recent_lessons(used)
  (recent.sum(tally => tally.nanometers), recent.sum(tally => tally.spells))
}

// This is `of` before its division. Readings differ by whole microns, so where less than one is all
// that a pace has, it's only what rounding left over in a mixed stretch.
pub fn Paces.rate(self, used: Setup) -> Rate? {
  spec wanted = unrounded(@exact(used), @totals(used))
  claim match result {
    some(rate) => wanted == some((rate.nanometers, rate.spells))
    none => wanted is none
  }

  pace = try @of(used)
  recent = @recent_lessons(used)
  nanometers = recent.sum(tally => tally.nanometers)
  is_left_over = pace == 0 and nanometers.abs() < nanometers_per_micron
  Rate {
    nanometers: if is_left_over { 0 } else { nanometers },
    spells: recent.sum(tally => tally.spells),
  }
}

// The two sides pull the curve opposite ways. So if both were used at paces that aren't known, one
// reading can't tell what either did.
pub fn Paces.can_learn_from(self, spells: [Setup]) -> Bool {
  claim result
    == not (spells.any(used => used.top == :mirror and @exact(used) is none)
      and spells.any(used => used.top == :tool and @exact(used) is none))

  unknown = spells.filter(used => @of(used) is none)
  unknown.all(used => used.top == :mirror) or unknown.all(used => used.top == :tool)
}
