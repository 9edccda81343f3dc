// How fast each set-up changes the depth, as learned from the progress credited to its spells.
import ./setup { Setup }

// A stroke slows down as the curve deepens, so only its latest stretches set its pace.
const remembered_stretches = 3

// With fewer spells than this, a pace would be mostly the gauge's error.
const least_spells = 3

// No spell can move the depth by more than the deepest reading.
const most_nanometers_a_spell = 50_000_000

// So many nanometers in so many spells, with nothing divided or rounded. They're negative for a
// set-up that flattens the curve.
pub data Pace { nanometers: Int, spells: Int } where spells > 0

// The nanometers that this many spells make. They're rounded toward zero, and only once.
pub fn Pace.over(self, count: Int) -> Int { @nanometers * count / @spells }

// Whole nanometers a spell. This shares out a mixed stretch and fills the table of paces, but no
// forecast is worked out from it.
pub fn Pace.rounded(self) -> Int { @nanometers / @spells }

// All that has been learned. The forecast and the advice act only on gauge.stet's TrustedPaces.
pub type Paces { by_setup: Map<Setup, List<Pace>> }

pub fn Paces.new() -> Paces { Paces { by_setup: Map() } }

pub fn Paces.learn(edit self, used: Setup, lesson: Pace) {
  claim every other: Setup {
    @lessons(other) == (old self).lessons(other) + if other == used { [lesson] } else { [] }
  }

  @by_setup.get_or_insert(used, []).push(lesson)
}

pub fn Paces.setups(self) -> List<Setup> { @by_setup.keys() }

// This set-up's pace in each stretch that taught it, oldest first.
pub fn Paces.lessons(self, used: Setup) -> [Pace] {
  taught = @by_setup.get(used) else return []
  taught
}

fn Paces.recent_lessons(self, used: Setup) -> [Pace] {
  taught = @lessons(used)
  taught[max(0, taught.size - remembered_stretches)..]
}

// This is none until there's enough to go on.
pub fn Paces.of(self, used: Setup) -> Pace? {
  claim result == @spec_of(used)

  recent = @recent_lessons(used)
  spells = recent.sum(lesson => lesson.spells)
  if spells < least_spells { return none }
  pace = Pace { nanometers: recent.sum(lesson => lesson.nanometers), spells }
  if pace.rounded().abs() <= most_nanometers_a_spell { pace } else { none }
}

// This is `of` for claims to use, since it can't overflow.
pub spec fn Paces.spec_of(self, used: Setup) -> Pace? {
  recent = @recent_lessons(used)
  (nanometers, spells) =
    (recent.sum(lesson => lesson.nanometers), recent.sum(lesson => lesson.spells))
  if spells < 3 or (nanometers / spells).abs() > 50_000_000 { return none }
  Pace { nanometers: try Int.of(nanometers), spells: try Int.of(spells) }
}

// The two sides pull the curve opposite ways. So if both were used at paces that aren't known, one
// reading can't tell what either did.
pub fn Paces.can_learn_from(self, spells: [Setup]) -> Bool {
  claim result
    == not (spells.any(used => used.top == :mirror and @spec_of(used) is none)
      and spells.any(used => used.top == :tool and @spec_of(used) is none))

  unknown = spells.filter(used => @of(used) is none)
  unknown.all(used => used.top == :mirror) or unknown.all(used => used.top == :tool)
}
