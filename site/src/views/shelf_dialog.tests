import json
import test_tabs { BrowserTab, css, open_tab }
import ../bench_helpers { grind, measure, open_bench, open_saved, saved_shelf, shown }
import ../rules/helpers { with_spells }
import ../rules/shelf { Shelf }

with test_tabs

fn start_another(tab: BrowserTab) {
  tab.click("Your mirrors")
  tab.click("New mirror")
  tab.type("Name", "Deneb")
  tab.click("Start grinding")
}

test "each mirror has its own log, and a removed tap goes back to the one that it came from" {
  tab = open_bench()
  grind(tab, 3)
  tab.press("backspace")
  start_another(tab)
  tab.click("Put it back")
  grind(tab, 1)
  tab.press("m")
  expect shown(tab, ".choice small") == "160 mm f/10, 3 spells | 150 mm f/8, 1 spell"
  tab.click("Work on Vega")
  expect shown(tab, "h1, .count") == "Vega | 3"
}

test "a tap that's put back after its mirror was deleted goes to no other mirror" {
  tab = open_bench()
  grind(tab, 3)
  vega = saved_shelf(tab).mirrors[0]
  start_another(tab)
  grind(tab, 2)
  tab.press("backspace")
  for button in ["Your mirrors", "Delete Deneb", "Delete it", "Put it back"] { tab.click(button) }
  expect saved_shelf(tab).mirrors == [vega] and shown(tab, "h1, .count") == "Vega | 3"
}

test "changing the intended curve keeps the log and moves the forecast, unless it's canceled" {
  (button, spells) = each(("Save changes", 36), ("Cancel", 16))
  tab = open_bench()
  grind(tab, 4)
  measure(tab, "0.2")
  tab.press("m")
  tab.click("Edit Vega")
  tab.type("Focal ratio", "5")
  tab.click(button)
  tab.click("Close")
  expect shown(tab, "h1, .count, .forecast strong") == "Vega | 4 | {spells} spells to go"
}

test "a mirror is deleted only after a yes" {
  tab = open_bench()
  tab.press("m")
  tab.click("Delete Vega")
  tab.click("Cancel")
  tab.click("Delete Vega")
  tab.click("Delete it")
  expect tab.is_visible("What are you making?")
  tab.click("Start grinding")
  grind(tab, 1)
  expect shown(tab, "h1, .count") == "My mirror | 1"
}

test "a half-entered reading can't land on a mirror that another tab has chosen" {
  tab = open_bench()
  tab.press("d")
  tab.type("Depth in mm", "0.5")
  expect tab.is_visible("Save reading")
  start_another(open_tab("/"))
  expect shown(tab, "h1") == "Deneb" and not tab.is_visible("Save reading")
}

test "a mirror that isn't on the bench can be backed up and deleted" {
  tab = open_bench()
  grind(tab, 3)
  start_another(tab)
  expect shown(tab, "h1") == "Deneb"
  tab.press("m")
  tab.click("Back up Vega")
  expect tab.downloads().map(file => file.name) == ["Vega.mirror.json"]
  backup = json.decode<Mirror>(tab.downloads()[0].text())
  expect (backup.name, backup.journal.spell_count()) == ("Vega", 3)
  tab.click("Delete Vega")
  tab.click("Delete it")
  expect shown(tab, ".choice strong, .choice small") == "Deneb | 150 mm f/8, 0 spells"

  // The button that had the focus has gone with its row.
  grind(tab, 1)
  expect shown(tab, "h1, .count") == "Deneb | 1"
}

type RowButton = work_on | change | back_up | delete

test "each button of each row acts on that row's mirror, and on no other" {
  set_time_limit(120s)

  // An opened backup has its original's name, so a name doesn't say which mirror is meant.
  names = ["Vega", "Deneb", "Vega"]
  mirrors = List.filled_by(3, i => Mirror { ..with_spells(i + 1), id: "id-{i}", name: names[i] })
  (row, button) = (each(0..3), each(RowButton.all))
  var wanted = Shelf { mirrors, chosen_id: mirrors[each(0..3)].id }
  tab = open_saved(wanted)
  tab.press("m")
  tab.click(css("dialog li:nth-child({row + 1}) > button:nth-child({Int(button) + 1})"))
  match button {
    :work_on => wanted.chosen_id = mirrors[row].id
    :change => {
      expect tab.value("Name") == names[row]
      tab.type("Name", "Altair")
      tab.click("Save changes")
      wanted.mirrors[row].name = "Altair"
    }
    :back_up => {
      expect tab.downloads().map(file => json.decode<Mirror>(file.text())) == [mirrors[row]]
      wanted.mirrors[row].spells_at_backup = row + 1
    }
    :delete => {
      expect tab.is_visible("Delete {names[row]}?") and saved_shelf(tab) == wanted
      tab.click("Delete it")
      _ = wanted.mirrors.remove(row)
    }
  }

  expect saved_shelf(tab) == wanted
}

test "a yes deletes the mirror that was asked about, even if another tab has changed the bench" {
  tab = open_bench()
  tab.press("m")
  tab.click("Delete Vega")
  start_another(open_tab("/"))
  tab.click("Delete it")
  expect saved_shelf(tab).mirrors.map(it => it.name) == ["Deneb"]
}
