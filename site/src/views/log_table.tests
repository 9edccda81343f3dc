import random
import test_tabs { BrowserTab, css, role, wait }
import ../bench_helpers { grind, headlines, inspect, measure, measure_late, open_bench, shown }
import ../rules/helpers { Headway, mirror_of, rough }
import ../rules/journal { Event }
import ../rules/kit { usual_kit }
import ../rules/setup { Grit }
import ../wording

with test_tabs

fn column(tab: BrowserTab, number: Int) -> Text {
  shown(tab, ".log tbody tr > :nth-child({number})")
}

test "the log shows that only the spells between two readings are credited" {
  tab = open_bench()
  grind(tab, 2)
  measure(tab, "0.05")
  tab.click("120 grit")
  tab.press("f")
  grind(tab, 1)
  expect column(tab, 1)
    == "Spell 1 of 120 grit | Depth 0.050 mm | Spell 2 of 80 grit | Spell 1 of 80 grit | Depth 0.000 mm"
  expect column(tab, 2).starts_with("Chordal, tool on top | Measured | Chordal, mirror on top")
  expect column(tab, 4) == "Not measured |  | +25.0 µm | +25.0 µm | "
}

test "removing an old tap changes its own stage by one, and putting it back undoes that" {
  tab = open_bench()
  grind(tab, 5)
  measure(tab, "0.2")
  grind(tab, 1)
  expect shown(tab, ".count, .forecast strong") == "6 | 19 spells to go"
  tab.click("Remove Spell 2 of 80 grit")
  expect shown(tab, ".count, .forecast strong") == "5 | 15 spells to go"
  tab.click("Put it back")
  expect shown(tab, ".count, .forecast strong") == "6 | 19 spells to go"
}

test "a double click doesn't also remove the row that moves up under the pointer" {
  tab = open_bench()
  grind(tab, 14)
  tab.double_click("Remove Spell 12 of 80 grit")
  expect shown(tab, ".count") == "13"
}

test "removing a clean inspection withdraws the advice to go finer" {
  tab = open_bench(depth: "1")
  grind(tab, 2)
  measure(tab, "1")
  inspect(tab, "Many pits")
  inspect(tab, "No leftover pits")
  tab.click(role(:tab, "Inspections"))
  expect column(tab, 1) == "No leftover pits | Many pits"
    and shown(tab, ".advice strong") == "Go finer"
  tab.click("Remove No leftover pits")
  expect shown(tab, ".advice strong") == "Keep going"
}

test "with its only reading removed, the page asks for one" {
  tab = open_bench()
  grind(tab, 1)
  tab.click(role(:tab, "Readings"))
  tab.click("Remove Depth 0.000 mm")
  expect headlines(tab) == "Measure the depth | No forecast yet"
  expect tab.has_text(css(".log"), "nothing here yet")
    and tab.is_visible("Enter a depth to see its shape.")
}

test "the space bar still counts while the table's page size has the focus" {
  tab = open_bench()
  grind(tab, 30)
  tab.press_in(css(".log .segmented [aria-pressed=true]"), "space")
  expect shown(tab, ".count") == "31"
}

test "each of the log's tabs opens at its newest entries" {
  tab = open_bench()
  for depth in 11..=22 { measure(tab, "0.{depth}") }
  tab.click("Next page")
  expect column(tab, 1) == "Depth 0.120 mm | Depth 0.110 mm | Depth 0.000 mm"
  tab.click(role(:tab, "Readings"))
  expect column(tab, 1).starts_with("Depth 0.220 mm")
}

// The log's first page has the ten newest entries.
type RowNumber = Int where 1 <= it <= 10
type Removal = backspace | from_log(RowNumber)
type Deed = tap | flip | swap_grit | gauge(Headway) | gauge_late | remove(Removal) | put_back

// A few long sessions cost far less than the hundreds of short ones that a parameter would draw.
fn draw_deed(edit luck: random.Rng) -> Deed {
  match luck.below(14) {
    0 => :flip
    1 => :swap_grit
    2 => :gauge(luck.below(151))
    3 => :remove(:backspace)
    4 | 5 => :remove(:from_log(1 + luck.below(10)))
    6 | 7 => :put_back
    8 | 9 => :gauge_late
    else => :tap
  }
}

fn stage_count_in(grit: Grit, events: [Event]) -> Int {
  events.count(event => event is :spell(used) and used.grit == grit)
}

// Returns the position of the tap that should have gone, if there's one to remove.
fn remove_tap(tab: BrowserTab, how: Removal, events: [Event]) -> Int? {
  match how {
    :backspace => {
      tab.press("backspace")
      try events.find_last_where(event => event is :spell(_))
    }
    :from_log(row) => {
      at = events.size - row
      some(:spell(used)) = events.get(at) else return none
      tab.click("Remove Spell {stage_count_in(used.grit, events[..at + 1])} of {used.grit.label}")
      at
    }
  }
}

test "the counts, the forecast and the advice follow a plain list of what was done" {
  set_time_limit(120s)
  tab = open_bench()
  grind(tab, 6)
  measure(tab, "0.12")

  var events = [Event.reading(0)] + List.filled(6, Event.spell(rough)) + [Event.reading(120)]
  var in_use = rough, depth = 120, luck = random.new(u64(each(0..5)))
  var removed: (Int, Event)? = none
  for _ in 0..40 {
    match draw_deed(edit luck) {
      :tap => {
        tab.press("space")
        events.push(:spell(in_use))
      }
      :flip => {
        tab.press("f")
        in_use.top = if in_use.top == :mirror { :tool } else { :mirror }
      }
      :swap_grit => {
        in_use.grit = if in_use.grit == :grit_80 { :grit_120 } else { :grit_80 }
        tab.click(in_use.grit.label)
      }
      :gauge(headway) => {
        depth += headway
        measure(tab, "{depth / 1000}.{(depth % 1000).zero_pad(3)}")
        events.push(:reading(depth))
      }
      :gauge_late => {
        // It goes just before a spell, and so after a removed tap from that pause.
        position = events[..luck.below(events.size + 1)].find_last_where(
          event => event is :spell(_)
        ) else continue
        spells_ago = events[position..].count(event => event is :spell(_))
        measure_late(tab, "0.1", "{spells_ago}")
        events.insert(position, :reading(100))
        if edit removed is some((at, _)) and position < at { at += 1 }
      }
      :remove(how) => {
        wait(1m)  // Any earlier offer to put a tap back runs out.
        removed = none
        if remove_tap(tab, how, events) is some(at) { removed = (at, events.remove(at)) }
      }
      :put_back => if removed.take() is some((at, event)) {
        tab.click("Put it back")
        events.insert(at, event)
      }
    }

    grits = Grit.all.filter(grit => usual_kit.has(grit))
    counts = grits.map(grit => stage_count_in(grit, events).with_noun("spell", "spells"))
    expect tab.texts(css(".ladder small")) == counts
    fresh = mirror_of(events, in_use).outlook()
    expect shown(tab, ".forecast strong") == wording.of_forecast(fresh.forecast, 1000).headline
    expect shown(tab, ".advice strong")
      == wording.of_advice(fresh.advice, in_use, usual_kit).headline
  }
}

test "she can choose how many rows a page has, and the footer says which are showing" {
  tab = open_bench()
  grind(tab, 30)
  expect shown(tab, ".log .footer p, .log [aria-pressed=true]") == "1–10 of 31 | 10"
  tab.click(role(:button, "25"))
  expect tab.count(css(".log tbody tr")) == 25
  tab.click("Next page")
  expect shown(tab, ".log .footer p, .log [aria-pressed=true]") == "26–31 of 31 | 25"
  tab.click(role(:button, "50"))
  expect shown(tab, ".log .footer p") == "1–31 of 31"
  tab.click(role(:tab, "Inspections"))
  expect tab.count(css(".log .footer")) == 0
}
