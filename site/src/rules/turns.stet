// How far to turn the glass after each spell. A mirror that faces one way more than another is
// ground astigmatic, so a mark on its edge is sent to every hour of a clock face, by uneven steps.
const hours = [12, 3, 5, 8, 1, 4, 6, 9, 11, 2, 7, 10]

// Where the mark belongs once this many spells are done.
pub fn hour_after(spells: Size) -> Int { hours[spells % 12] }

// The clockwise turn that takes the mark there from where it was.
pub fn degrees_after(spells: Size) -> Int {
  claim if spells > 0 { 60 <= result <= 150 } else { result == 0 }
  claim if spells > 0 {
    (hour_after(spells - 1) * 30 + result) % 360 == hour_after(spells) % 12 * 30
  }

  if spells == 0 { return 0 }
  (hour_after(spells) - hour_after(spells - 1)).floor_mod(12) * 30
}

pub proof fn no_direction_is_favored(first: u32, hour: Int) {
  require 1 <= hour <= 12
  claim [0, 1, 2, 3, 4, 5, 6, 7, 8, 9, 10, 11].any(later => hour_after(Int(first) + later) == hour)
}

expect [0, 1, 2, 4, 12, 13].map(spells => degrees_after(spells)) == [0, 90, 60, 150, 60, 90]
