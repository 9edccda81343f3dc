// How the page writes and reads its numbers.
import ./rules/curve { Curve }
import ./rules/journal { Microns }

type Millimeters = Decimal(3)

pub const depth_hint = "Give a depth from 0 to 50 mm, with up to three decimals."

pub fn depth(microns: Int) -> Text { "{Millimeters.units(microns).text()} mm" }

pub fn change(microns: Int) -> Text { "{sign(microns)}{depth(microns.abs())}" }

pub fn small_change(nanometers: Int) -> Text {
  tenths = (nanometers.abs() + 50) / 100
  "{if tenths == 0 { "" } else { sign(nanometers) }}{tenths / 10}.{tenths % 10} µm"
}

fn sign(number: Int) -> Str {
  if number > 0 { "+" } else if number < 0 { "−" } else { "" }
}

// A comma is always the decimal mark, since no depth runs to thousands.
pub fn read_depth(typed: Str) -> Microns? {
  (whole, fraction) = typed.trim().replace(",", ".").cut('.')
  decimals = fraction else ""
  if decimals.size > 3 or (whole.is_empty() and decimals.is_empty()) { return none }
  Microns.of(try "{whole}{decimals.pad_end(3, fill: '0')}".parse_digits(10))
}

pub fn spells_ago_hint(spell_count: Int) -> Text {
  "“Spells ago” must be a whole number from 0 to {spell_count}, this mirror's spells so far."
}

pub fn read_spells_ago(typed: Str) -> Int? {
  if typed.is_blank() { 0 } else { try typed.trim().parse_digits(10) }
}

pub fn bench_time(length: Duration) -> Text {
  minutes = length.ms().ceil_div(60_000)
  if minutes < 60 { return "{minutes} min" }
  if minutes % 60 == 0 { "{minutes / 60} h" } else { "{minutes / 60} h {minutes % 60} min" }
}

pub fn focal_ratio(goal: Curve) -> Text { "f/{F64(goal.focal_ratio.units) / 100.0}" }

pub fn design(goal: Curve) -> Text { "{goal.diameter} mm {focal_ratio(goal)}" }

expect [0, 50, 1172].map(microns => depth(microns)) == ["0.000 mm", "0.050 mm", "1.172 mm"]
expect [80, 0, -5].map(microns => change(microns)) == ["+0.080 mm", "0.000 mm", "−0.005 mm"]
expect [20s, 2h, 61m].map(bench_time) == ["1 min", "2 h", "1 h 1 min"]
expect [14_050, -49, -7500].map(small_change) == ["+14.1 µm", "0.0 µm", "−7.5 µm"]
expect design(Curve { diameter: 150, focal_ratio: 8, tolerance: 2 }) == "150 mm f/8"
expect design(Curve { diameter: 254, focal_ratio: 4.7, tolerance: 2 }) == "254 mm f/4.7"

expect ["", " ", "0", "05", " 12 "].map(typed => read_spells_ago(typed)) == [0, 0, 0, 5, 12]
expect read_spells_ago(each("-1", "+1", "1.5", "1,000", "1e1", "x", "9".repeat(30))) is none

test "a depth may be typed in several ways" {
  expect read_depth(each("0.5", ".5", " 0,500 ", "00.50")) == 500
  expect read_depth(each("50", "50.")) == 50_000
}

test "text that isn't a figure from 0 to 50 mm, with up to three decimals, isn't a depth" {
  expect read_depth(each("", ".", "-1", "1.2.3", "1..", "0.1234", "50.001", "1e3", "deep")) is none
  expect read_depth("9".repeat(30)) is none
}
