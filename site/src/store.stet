// The mirrors, which are saved in the browser after every change and are the same in every tab.
import page
import storage
import ./rules/curve { Curve }
import ./rules/example
import ./rules/journal { Entry, Inspection, Microns }
import ./rules/kit { Kit }
import ./rules/mirror { Mirror }
import ./rules/setup { Grit }
import ./rules/shelf { Shelf }

// This area keeps the latest taps even if the browser is killed.
live saved = storage.slot("mirrors", Shelf {}, area: :unsent, shows_notice: false)

pub live mirrors = @saved.value.mirrors
pub live on_bench = @saved.value.on_bench()
pub live has_save_failed = @saved.has_failed
pub live is_unreadable = @saved.is_unreadable

// What's saved, just as it is, even if it can't be read as mirrors.
pub fn saved_text() -> Text? { Storage.get(:unsent, "mirrors") }

pub fn start_mirror(name: Str, goal: Curve, owned: Kit, depth: Microns) {
  add(Mirror(page.uuid(), name, goal, depth, Clock.now(), kit: owned))
}

pub fn start_example() { add(example.example_mirror(page.uuid(), Clock.now())) }

// The copy has an id of its own, so an old backup can't take the place of newer work.
pub fn add_copy(original: Mirror) {
  add(Mirror {
    ..original,
    id: page.uuid(),
    journal: original.journal.renumbered(),
    spells_at_backup: original.journal.spell_count(),
  })
}

fn add(added: Mirror) { @saved.change(it => it.add(added)) }

// This does nothing, and gives none, if another tab has deleted the mirror.
fn change_mirror<R: Owned>(id: Str, make_change: pure fn(edit Mirror) -> R) -> R? {
  @saved.change(it => if edit it.find(id) is some(found) {
    some(make_change(edit found))
  } else {
    none
  })
}

pub fn record_spell(id: Str) {
  now = Clock.now()
  _ = change_mirror(id, it => it.record_spell(now))
}

pub fn record_inspection(id: Str, seen: Inspection) {
  now = Clock.now()
  _ = change_mirror(id, it => it.journal.record(:inspection(seen), now))
}

// Returns false if it wasn't recorded, as when another tab has just removed some of those spells.
pub fn record_reading(id: Str, depth: Microns, spells_ago: Int) -> Bool {
  now = Clock.now()
  change_mirror(id, it => it.journal.record_reading(depth, spells_ago, now)) else false
}

pub fn remove_entry(id: Str, entry_id: Int) -> Entry? {
  try change_mirror(id, it => it.journal.remove(entry_id))
}

pub fn remove_last_tap(id: Str) -> Entry? {
  try change_mirror(id, it => it.journal.remove_last_tap())
}

pub fn restore_entry(id: Str, entry: Entry) {
  _ = change_mirror(id, it => it.journal.restore(entry))
}

pub fn flip(id: Str) { _ = change_mirror(id, it => it.in_use = it.in_use.flipped()) }

pub fn next_stroke(id: Str) {
  _ = change_mirror(id, it => it.in_use.stroke = it.in_use.stroke.next())
}

pub fn set_grit(id: Str, grit: Grit) { _ = change_mirror(id, it => it.in_use.grit = grit) }

pub fn redesign(id: Str, name: Str, goal: Curve, owned: Kit) {
  _ = change_mirror(id, it => it.redesign(name, goal, owned))
}

// The count is the file's, which lacks any taps that this tab hadn't heard of.
pub fn record_backup(downloaded: Mirror) {
  spells = downloaded.journal.spell_count()
  _ = change_mirror(downloaded.id, it => it.spells_at_backup = spells)
}

pub fn choose(id: Str) { @saved.change(it => it.chosen_id = id) }

pub fn delete_mirror(id: Str) { @saved.change(it => it.remove(id)) }
