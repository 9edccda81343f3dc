// Everything that was done to one mirror, in order. Counts, paces, forecasts and advice are all
// worked out from these entries and never stored, so none of them can outlive a removed entry.
import json { Json }
import ./setup { Grit, Setup }

// This is deeper than the hollow of any mirror that the page accepts.
pub const max_microns = 50_000

pub type Microns = Int where 0 <= it <= max_microns

pub const nanometers_per_micron = 1000

// The pits left over from coarser work, as they look under a magnifier.
pub table Pits | label: Str {
  clean        | "No leftover pits"
  few          | "A few pits"
  many         | "Many pits"
}

pub data Inspection { grit: Grit, pits: Pits }
pub type Event = spell(Setup) | reading(Microns) | inspection(Inspection)

// A reading that was entered late has the id of the spell that it stands `before`. That keeps its
// place even if the spell is removed, and no other entry has to change its id to make room.
pub data Entry { id: Size, at: Moment, event: Event, before: Size? = none }
  where if before is some(next_spell) { event is :reading(_) and next_spell < id }

// A late reading comes after all else that's before its spell, as its own id is the larger.
fn Entry.place(self) -> (Int, Int) {
  if @before is some(next_spell) { (next_spell - 1, @id) } else { (@id, @id) }
}

pub fn Entry.spell(self) -> Setup? {
  if @event is :spell(used) { used } else { none }
}

pub fn Entry.depth(self) -> Microns? {
  if @event is :reading(depth) { depth } else { none }
}

pub fn Entry.inspection(self) -> Inspection? {
  if @event is :inspection(seen) { seen } else { none }
}

pub fn Entry.is_spell(self) -> Bool { @event is :spell(_) }
pub fn Entry.is_reading(self) -> Bool { @event is :reading(_) }
pub fn Entry.is_inspection(self) -> Bool { @event is :inspection(_) }

pub fn Entry.is_spell_with(self, grit: Grit) -> Bool {
  @event is :spell(used) and used.grit == grit
}

// The places give the order, since a device's clock can be set back.
pub type Journal { pub readonly entries: List<Entry>, next_id: Size }
  claim every i in 1..@entries.size { @entries[i - 1].place() < @entries[i].place() }
  claim every entry in @entries { entry.id < @next_id }
  // No two share an id. The order sees to that, except between a late reading and what follows it.
  // allow(slow-guard): the inner loop runs only for late readings, which are few beside the spells.
  claim every i in 0..@entries.size {
    @entries[i].before is none
      or every later in i + 1..@entries.size { @entries[later].id != @entries[i].id }
  }

pub Journal is Json

pub fn Journal.new() -> Journal { Journal { entries: [], next_id: 0 } }

pub fn Journal.stage_count(self, grit: Grit) -> Size {
  @entries.count(entry => entry.is_spell_with(grit))
}

pub fn Journal.spell_count(self) -> Size { @entries.count(entry => entry.is_spell()) }

pub fn Journal.record(edit self, event: Event, at: Moment) {
  claim @entries == old @entries + [Entry { id: old @next_id, at, event }]
  claim @next_id == old @next_id + 1
  claim every grit: Grit {
    added = if event is :spell(used) and used.grit == grit { 1 } else { 0 }
    @stage_count(grit) == (old self).stage_count(grit) + added
  }

  @entries.push(Entry { id: @next_id, at, event })
  @next_id += 1
}

// The position that ends the pause of that many spells ago, if there was such a pause.
pub fn Journal.end_of_pause(self, spells_ago: Int) -> Size? {
  claim (result is not none) == (0 <= spells_ago <= @spell_count())
  claim if result is some(end) { ends_pause(end, @entries, spells_ago) }

  if spells_ago == 0 { return @entries.size }
  var passed = 0
  for position, entry in reverse @entries {
    if not entry.is_spell() { continue }
    passed += 1
    if passed == spells_ago { return position }
  }

  none
}

// Just that many spells follow, and nothing else comes before the first of them.
pub spec fn ends_pause(position: Int, entries: [Entry], spells_ago: Int) -> Bool {
  0 <= position <= entries.size
    and entries[position..].count(entry => entry.event is :spell(_)) == spells_ago
    and (position == entries.size or entries[position].event is :spell(_))
}

// Returns false if there aren't that many spells to go back over.
pub fn Journal.record_reading(edit self, depth: Microns, spells_ago: Int, at: Moment) -> Bool {
  claim result == (0 <= spells_ago <= (old self).spell_count())
  claim if (old self).end_of_pause(spells_ago) is some(end) {
    @entries.size == (old @entries).size + 1
      and @entries[..end] + @entries[end + 1..] == old @entries
      and @entries[end].id == old @next_id
      and @entries[end].event == :reading(depth)
      and @entries[end].at == at
      and @next_id == old @next_id + 1
  } else {
    identical(self, old self)
  }

  // A reading as of now is recorded like any other entry.
  claim if spells_ago == 0 {
    @entries == old @entries + [Entry { id: old @next_id, at, event: :reading(depth) }]
  }

  // No spell is added, removed or changed.
  claim @entries.filter(entry => entry.event is :spell(_))
    == (old @entries).filter(entry => entry.event is :spell(_))

  position = @end_of_pause(spells_ago) else return false
  before = @entries.get(position)?.id
  @entries.insert(position, Entry { id: @next_id, at, event: :reading(depth), before })
  @next_id += 1
  true
}

// A backup's ids can't be relied on to leave room for more.
pub fn Journal.renumbered(self) -> Journal {
  claim result.next_id == @entries.size and result.entries.size == @entries.size
  claim every i in 0..@entries.size {
    result.entries[i].event == @entries[i].event and result.entries[i].at == @entries[i].at
  }

  Journal {
    entries: List.filled_by(@entries.size, id => Entry { ..@entries[id], id, before: none }),
    next_id: @entries.size,
  }
}

// Returns the entry that was removed, or none if it had already gone.
pub fn Journal.remove(edit self, id: Int) -> Entry? {
  claim (result is none) == (old @entries).all(entry => entry.id != id)
  claim if result is some(removed) { removed.id == id } else { identical(self, old self) }
  claim @next_id == old @next_id
  claim if (old @entries).find_where(entry => entry.id == id) is some(at) {
    result == (old @entries)[at] and @entries == (old @entries)[..at] + (old @entries)[at + 1..]
  }

  // No other entry has the same id, and could go in its place.
  claim every entry in old @entries {
    if entry.id == id { result == entry }
  }

  // The brief's third rule: "Removing a mistaken tap changes that stage's count by exactly one and
  // refreshes the forecast." mirror.outlook_is_never_stale claims the forecast.
  claim every grit: Grit {
    lost = if result is some(removed) and removed.is_spell_with(grit) { 1 } else { 0 }
    @stage_count(grit) == (old self).stage_count(grit) - lost
  }

  position = try @entries.find_where(entry => entry.id == id)
  @entries.remove(position)
}

// This is what Backspace does. Any readings and inspections that followed the tap stay.
pub fn Journal.remove_last_tap(edit self) -> Entry? {
  claim match (old @entries).find_last_where(entry => entry.event is :spell(_)) {
    some(at) =>
      result == (old @entries)[at] and @entries == (old @entries)[..at] + (old @entries)[at + 1..]
    none => result is none and identical(self, old self)
  }

  claim every grit: Grit {
    lost = if result?.event is some(:spell(used)) and used.grit == grit { 1 } else { 0 }
    @stage_count(grit) == (old self).stage_count(grit) - lost
  }

  tap = try @entries.last_where(entry => entry.is_spell())
  @remove(tap.id)
}

// Puts a removed entry back where it was, so that a spell lies between the same readings again.
pub fn Journal.restore(edit self, entry: Entry) {
  spec is_missing = entry.id < old @next_id and (old @entries).all(other => other.id != entry.id)
  claim if is_missing {
    at = (old @entries).find_where(other => other.place() > entry.place()) else (old @entries).size
    @entries == (old @entries)[..at] + [entry] + (old @entries)[at..] and @next_id == old @next_id
  } else {
    identical(self, old self)
  }

  claim every grit: Grit {
    regained = if is_missing and entry.is_spell_with(grit) { 1 } else { 0 }
    @stage_count(grit) == (old self).stage_count(grit) + regained
  }

  if entry.id >= @next_id or @entries.any(other => other.id == entry.id) { return }
  position = @entries.find_where(other => other.place() > entry.place()) else @entries.size
  @entries.insert(position, entry)
}

spec fn goes_at(position: Int, entry: Entry, others: [Entry]) -> Bool {
  every i in 0..others.size {
    if i < position { others[i].place() < entry.place() } else { others[i].place() > entry.place() }
  }
}

// A claim can't make calls that edit, so this function makes them for it. An entry that's put back
// leaves the journal as if it had never been removed, even if she has recorded something meanwhile.
pub fn putting_back_undoes_removal(start: Journal, id: Int, meanwhile: Event?, at: Moment) -> Bool {
  claim result

  var untouched = copy start, mended = copy start
  removed = mended.remove(id) else return true
  spec position = start.entries.find_where(entry => entry.id == id) else 0
  prove mended.entries == start.entries[..position] + start.entries[position + 1..]
  prove goes_at(position, removed, mended.entries)
  if meanwhile is some(event) {
    untouched.record(event, at)
    mended.record(event, at)
  }

  prove mended.entries.all(other => other.id != id)
  mended.restore(removed)
  mended == untouched
}

// It also returns to its place among the others if what she recorded meanwhile was a late reading.
pub fn putting_back_allows_for_late_reading(
  start: Journal,
  id: Int,
  depth: Microns,
  spells_ago: Int,
  at: Moment,
) -> Bool {
  claim result

  var mended = copy start
  removed = mended.remove(id) else return true
  spec position = start.entries.find_where(entry => entry.id == id) else 0
  spec rest = mended.entries
  prove rest == start.entries[..position] + start.entries[position + 1..]
  prove goes_at(position, removed, rest)

  spec end = mended.end_of_pause(spells_ago) else 0
  if not mended.record_reading(depth, spells_ago, at) { return true }
  spec with_reading = mended.entries
  prove with_reading == rest[..end] + [with_reading[end]] + rest[end..]
  mended.restore(removed)
  spec back =
    with_reading.find_where(other => other.place() > removed.place()) else with_reading.size
  prove mended.entries == with_reading[..back] + [removed] + with_reading[back..]
  prove if end < back { back == position + 1 } else { back == position }
  spec late = if end < back { end } else { end + 1 }
  prove mended.entries[late].id == start.next_id
  prove mended.entries[..late] + mended.entries[late + 1..] == start.entries
  _ = mended.remove(start.next_id)
  mended.entries == start.entries
}
