// How long a grit takes, as learned from the runs of spells that she has made with each.
import fields
import ./curve { Curve }
import ./journal { Entry, Inspection, Microns }
import ./latest
import ./setup { Grit }

// An unbroken series of spells with one grit. `from` is the position of its first spell in the
// journal, and `to` that of the next run's, or else the end. `length` is what it teaches.
pub data Run { grit: Grit, from: Size, to: Size, spells: Size, length: Size? }
pub Run is fields.Fields

spec fn spells_among(entries: [Entry], grit: Grit) -> Int {
  entries.count(entry => entry.event is :spell(used) and used.grit == grit)
}

// The rule for a run. It starts with a spell, and goes on until one with another grit.
pub spec fn is_run(run: Run, entries: [Entry]) -> Bool {
  run.from < run.to <= entries.size
    and entries[run.from].event is :spell(_)
    and (every i in run.from..run.to {
      if entries[i].event is :spell(used) { used.grit == run.grit }
    })
    and (run.to == entries.size
      or (entries[run.to].event is :spell(next) and next.grit != run.grit))
    and run.spells == spells_among(entries[run.from..run.to], run.grit)
}

// The rule for a length. The run began on the curve, and its last inspection is clean.
pub spec fn lesson_of(before: [Entry], own: [Entry], grit: Grit, goal: Curve) -> Int? {
  if not latest.is_on_curve(before, goal) { return none }
  look = try own.find_last_where(entry => entry.event is :inspection(seen) and seen.grit == grit)
  if own[look].event != :inspection(Inspection { grit, pits: :clean }) { return none }
  spells_among(own[..look], grit)
}

pub fn runs_in(entries: [Entry], goal: Curve) -> List<Run> {
  claim every run in result {
    is_run(run, entries)
      and run.length == lesson_of(entries[..run.from], entries[run.from..run.to], run.grit, goal)
  }

  // They're in order, and every spell is in just one.
  claim result.first()?.from == entries.find_where(entry => entry.event is :spell(_))
  claim every i in 1..result.size { result[i - 1].to == result[i].from }
  claim if result.last() is some(newest) { newest.to == entries.size }

  var runs = List<Run>()
  var from = entries.find_where(entry => entry.is_spell()) else return []
  var depth = last_reading(entries[..from])
  while from < entries.size {
    invariant depth == latest.reading(entries[..from])

    run = run_from(from, entries, depth, goal)

    // This saves the prover a long search.
    prove run.length == lesson_of(entries[..from], entries[from..run.to], run.grit, goal)
    if last_reading(entries[from..run.to]) is some(measured) { depth = measured }
    from = run.to
    runs.push(run)
  }

  runs
}

fn last_reading(entries: [Entry]) -> Microns? {
  claim result == latest.reading(entries)

  entries[try entries.find_last_where(entry => entry.is_reading())].depth()
}

// `depth` is the latest reading before the run. One that began off the curve spent some of its
// spells on shaping, so it teaches nothing.
fn run_from(from: Size, entries: [Entry], depth: Microns?, goal: Curve) -> Run {
  claim result.from == from and is_run(result, entries)

  grit = entries[from].spell()?.grit else panic("a run starts with a spell")
  rest = entries[from..]
  size = rest.find_where(entry => entry.is_spell() and not entry.is_spell_with(grit)) else rest.size
  own = entries[from..from + size]
  began_on_curve = depth is some(measured) and goal.standing(measured) == :on_curve

  Run {
    grit,
    from,
    to: from + size,
    spells: own.count(entry => entry.is_spell_with(grit)),
    length: if began_on_curve { spells_until_clean(own, grit) } else { none },
  }
}

fn spells_until_clean(own: [Entry], grit: Grit) -> Size? {
  look = try own.find_last_where(entry => entry.inspection()?.grit == grit)
  if own[look].inspection()?.pits != :clean { return none }
  own[..look].count(entry => entry.is_spell_with(grit))
}

// The median, or the longer of the middle two. It's none until a run has taught a length.
pub fn usual_length(runs: [Run]) -> Size? {
  spec taught = runs.filter_map(run => run.length)
  claim if result is some(usual) {
    taught.has(usual)
      and taught.count(length => length < usual) <= taught.size / 2
      and taught.count(length => length <= usual) > taught.size / 2
  } else {
    taught.is_empty()
  }

  lengths = runs.filter_map(run => run.length).sorted()
  middle = lengths.size / 2
  median = try lengths.get(middle)
  prove lengths.count(length => length < median) <= middle
  prove lengths.count(length => length <= median) > middle
  median
}
