fn entry_and_figure(depth_text: Str, spells_ago_text: Str) -> (Bool, Bool) {
  typed = TypedReading { depth_text, spells_ago_text }
  (typed.has_entry(), typed.has_figure())
}

test entry_and_figure {
  "", "0"     => (false, false)
  " ", ""     => (false, false)
  ".", "0"    => (true, false)
  "", "x"     => (true, false)
  "0", "0"    => (true, true)
  "1.2.3", "" => (true, true)
  "", "2"     => (true, true)
}
