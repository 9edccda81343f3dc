// What she has typed in the depth dialog so far.
import ./figures
import ./rules/journal { Microns }

// Each name is also its field's id.
pub type Field = depth | spells_ago

pub data TypedReading {
  depth_text: Text = "",
  spells_ago_text: Text = "0",
  chosen: Field = :depth,  // The pad types into the field that last had the focus.
}

pub fn TypedReading.depth(self) -> Microns? { figures.read_depth(@depth_text) }
pub fn TypedReading.spells_ago(self) -> Int? { figures.read_spells_ago(@spells_ago_text) }

// "Spells ago" holds anything but zero, even something that can't be read.
pub fn TypedReading.is_late(self) -> Bool { @spells_ago() != 0 }

// Whether a press outside would lose anything. Even a lone "." counts, since she may be halfway
// through a figure, and keeping the dialog open costs her nothing.
pub fn TypedReading.has_entry(self) -> Bool { not @depth_text.is_blank() or @is_late() }

// Whether there's enough to warn her about when Space closes the dialog. That takes a number, since
// a key that her elbow brushed isn't a reading that she meant to save.
pub fn TypedReading.has_figure(self) -> Bool {
  @depth_text.bytes.any(byte => byte.is_digit()) or (@spells_ago() else 0) > 0
}

pub fn TypedReading.add_key(edit self, key: Str) {
  match @chosen {
    :depth => @depth_text += key
    :spells_ago => @spells_ago_text = if @spells_ago_text == "0" {
      key
    } else {
      @spells_ago_text + key
    }
  }
}

pub fn TypedReading.erase(edit self) {
  match @chosen {
    :depth => @depth_text = without_last_character(@depth_text)
    :spells_ago => @spells_ago_text = without_last_character(@spells_ago_text)
  }
}

// This stops at either end, and brings a figure that was refused back into range.
pub fn TypedReading.step_spells_ago(edit self, step: Int, most: Int) {
  from = min(@spells_ago() else 0, most + 1)
  @spells_ago_text = "{(from + step).clamp(0, most)}"
}

fn without_last_character(text: Str) -> Text { text.first_bytes(max(0, text.size - 1)) }
