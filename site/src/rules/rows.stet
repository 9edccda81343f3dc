// The rows of the log and of the table of paces. The third table lists the runs just as they are.
import fields
import ./credit { Progress }
import ./journal { Entry }
import ./setup { Setup }

// `number` is a spell's place in its own stage, and `nanometers` is its credit, if it has any.
pub data EntryRow { id: Int, at: Moment, number: Int?, nanometers: Int? }
pub EntryRow is fields.Fields

pub data PaceRow { used: Setup, spells: Int, nanometers: Int?, rounded_pace: Int? }
pub PaceRow is fields.Fields

// The newest is first.
pub fn entry_rows(
  entries: [Entry],
  progress: Progress,
  is_wanted: fn(Entry) -> Bool,
) -> List<EntryRow> {
  credited = Map.of(all_credits(progress), share => (share.spell.id, share.nanometers))
  var counts = Map<setup.Grit, Int>(), rows = List<EntryRow>()
  for entry in entries {
    var row = EntryRow {
      id: entry.id,
      at: entry.at,
      number: none,
      nanometers: credited.get(entry.id),
    }

    if entry.spell() is some(used) {
      counts.get_or_insert(used.grit, 0) += 1
      row.number = counts.get(used.grit)
    }

    if is_wanted(entry) { rows.push(row) }
  }

  rows.reversed()
}

// There's a row for each set-up, in the order that they were first used.
pub fn pace_rows(entries: [Entry], progress: Progress) -> List<PaceRow> {
  earned = credit.paces_in(all_credits(progress))
  var counts = Map<Setup, Int>()
  for used in entries.filter_map(entry => entry.spell()) { counts.get_or_insert(used, 0) += 1 }

  counts.map((used, spells) => PaceRow {
    used,
    spells,
    nanometers: earned.get(used)?.nanometers,
    rounded_pace: progress.paces.of(used)?.rounded(),
  })
}

fn all_credits(progress: Progress) -> List<credit.Credit> {
  progress.stretches.flat_map(stretch => stretch.credits)
}
