import test_tabs
import ./bench_helpers { grind, open_bench }

type Silent {}

Silent is Speech {
  fn speak(self, _words: Str) {}
}

test "once it's switched on, the voice calls each count and turn, and any advice to stop"
    with test_tabs, Speech = Silent {} {
  tab = open_bench()
  grind(tab, 4)
  tab.click("Spoken prompts")
  grind(tab, 2)
  tab.press("v")
  grind(tab, 1)
  expect Speech.speak.calls.map(call => call.args.words) == [
    "I'll call out each turn.",
    "Spell 5. Turn to 4 o'clock.",
    "Spell 6. Turn to 6 o'clock. Measure the depth.",
  ]
}

test "the voice counts the spells of the grit in use, and its hour follows every spell"
    with test_tabs, Speech = Silent {} {
  tab = open_bench()
  grind(tab, 3)
  tab.click("120 grit")
  tab.press("v")
  grind(tab, 1)
  expect Speech.speak.calls.map(call => call.args.words)
    == ["I'll call out each turn.", "Spell 1. Turn to 1 o'clock."]
}
