// The mirrors, which are saved in the browser after every change and are the same in every tab.
import page
import storage
import ./rules/curve { Curve }
import ./rules/example
import ./rules/journal { Entry, Event, Microns }
import ./rules/kit { Kit }
import ./rules/mirror { Mirror }
import ./rules/setup { Grit }
import ./rules/shelf { Shelf }

// This area keeps the latest taps even if the browser is killed.
live saved = storage.slot("mirrors", Shelf {}, area: :unsent, shows_notice: false)

pub live mirrors = @saved.value.mirrors
pub live on_bench = @saved.value.on_bench()
pub live has_save_failed = @saved.has_failed
pub live is_unreadable = @saved.is_unreadable

// What's saved, just as it is, even if it can't be read as mirrors.
pub fn saved_text() -> Text? { Storage.get(:unsent, "mirrors") }

pub fn start_mirror(name: Str, goal: Curve, owned: Kit, depth: Microns) {
  add(Mirror(page.uuid(), name, goal, depth, Clock.now(), kit: owned))
}

pub fn start_example() { add(example.example_mirror(page.uuid(), Clock.now())) }

// The copy has an id of its own, so an old backup can't take the place of newer work.
pub fn add_copy(original: Mirror) {
  add(Mirror {
    ..original,
    id: page.uuid(),
    journal: original.journal.renumbered(),
    spells_at_backup: original.journal.spell_count(),
  })
}

fn add(added: Mirror) { @saved.change(it => it.add(added)) }

// Each of these does nothing if another tab has deleted the mirror.

pub fn record_spell(id: Str) {
  now = Clock.now()
  @saved.change(it => if edit it.find(id) is some(found) { found.record_spell(now) })
}

pub fn remove_entry(id: Str, entry_id: Int) -> Entry? {
  @saved.change(it => if edit it.find(id) is some(found) {
    found.journal.remove(entry_id)
  } else {
    none
  })
}

pub fn remove_last_tap(id: Str) -> Entry? {
  @saved.change(it => if edit it.find(id) is some(found) {
    found.journal.remove_last_tap()
  } else {
    none
  })
}

pub fn restore_entry(id: Str, entry: Entry) {
  @saved.change(it => if edit it.find(id) is some(found) { found.journal.restore(entry) })
}

pub fn flip(id: Str) {
  @saved.change(it => if edit it.find(id) is some(found) { found.in_use = found.in_use.flipped() })
}

pub fn next_stroke(id: Str) {
  @saved.change(it => if edit it.find(id) is some(found) {
    found.in_use.stroke = found.in_use.stroke.next()
  })
}

pub fn set_grit(id: Str, grit: Grit) {
  @saved.change(it => if edit it.find(id) is some(found) { found.in_use.grit = grit })
}

pub fn record(id: Str, event: Event) {
  now = Clock.now()
  @saved.change(it => if edit it.find(id) is some(found) { found.journal.record(event, now) })
}

// Returns false if it wasn't recorded, as when another tab has just removed some of those spells.
pub fn record_reading(id: Str, depth: Microns, spells_ago: Int) -> Bool {
  now = Clock.now()
  @saved.change(it => if edit it.find(id) is some(found) {
    found.journal.record_reading(depth, spells_ago, now)
  } else {
    false
  })
}

pub fn redesign(id: Str, name: Str, goal: Curve, owned: Kit) {
  @saved.change(it => if edit it.find(id) is some(found) { found.redesign(name, goal, owned) })
}

// The count is the file's, which lacks any taps that this tab hadn't heard of.
pub fn record_backup(downloaded: Mirror) {
  spells = downloaded.journal.spell_count()
  @saved.change(it => if edit it.find(downloaded.id) is some(found) {
    found.spells_at_backup = spells
  })
}

pub fn choose(id: Str) { @saved.change(it => it.chosen_id = id) }

pub fn delete_mirror(id: Str) { @saved.change(it => it.remove(id)) }
