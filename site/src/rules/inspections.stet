// What the inspections say about moving on from a grit.
import ./journal { Entry, Inspection, Pits }
import ./setup { Grit }

table spells_between_looks(seen: Pits?) -> Int {
  some(:few)  => 6
  some(:many) => 12
  else        => 10
}

pub fn latest(entries: [Entry]) -> Inspection? {
  entries[try entries.find_last_where(entry => entry.is_inspection())].inspection()
}

// A clean inspection vouches only for the surface that it saw. So it clears a grit only if it's the
// latest inspection, that grit made the surface, and no other has touched it since.
pub spec fn is_vouched_for(entries: [Entry], grit: Grit) -> Bool {
  any look in 0..entries.size {
    entries[look].event == :inspection(Inspection { grit, pits: :clean })
      and (every later in look + 1..entries.size { entries[later].event is not :inspection(_) })
      and (any made in 0..look { is_only_grit_from(made, entries, grit) })
  }
}

spec fn is_only_grit_from(first: Int, entries: [Entry], grit: Grit) -> Bool {
  entries.get(first)?.event is some(:spell(_)) and every i in first..entries.size {
    if entries[i].event is :spell(used) { used.grit == grit }
  }
}

pub fn has_cleared(entries: [Entry], grit: Grit) -> Bool {
  claim result == is_vouched_for(entries, grit)

  position = entries.find_last_where(entry => entry.is_inspection()) else return false
  spell_before = entries[..position].last_where(entry => entry.is_spell()) else return false

  entries[position].inspection() == Inspection { grit, pits: :clean }
    and spell_before.is_spell_with(grit)
    and entries[position..].all(entry => not entry.is_spell() or entry.is_spell_with(grit))
}

// This is zero or less once the next inspection is due.
pub fn spells_until_next(entries: [Entry], grit: Grit) -> Int {
  position = entries.find_last_where(entry => entry.is_inspection()) else 0
  done = entries[position..].count(entry => entry.is_spell_with(grit))
  spells_between_looks(latest(entries)?.pits) - done
}
