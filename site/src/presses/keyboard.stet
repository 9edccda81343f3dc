// Hears the keyboard. Space counts a spell wherever the focus has strayed to, and the other keys
// work while no dialog is open.
import browser
import widgets/shortcuts
import ../commands
import ../store

var listener = shortcuts.Listener()

pub fn press(event: KeyEvent) {
  if store.on_bench is none or commands.open_dialog is not none { return }
  if count_if_space(event) { return }

  command = @listener.press(event, commands.with_keys) else return

  // An elbow that rests on a key is still one press.
  if not event.repeat { commands.run(command) }
}

// Stet draws its own notices outside the page's markup, so `press` hears no key on their buttons.
task count_space_on_notices {
  document.on_keydown(event => {
    is_on_notice = event.target?.as<Element>()?.matches("button:not(.page *)") == true
    if is_on_notice and store.on_bench is not none { _ = take_space(event) }
  })
}

// Returns whether a spell was counted.
pub fn count_if_space(event: KeyEvent) -> Bool {
  take_space(browser.event_of(event.handle)?.as<KeyboardEvent>() else return false)
}

// Space closes any dialog and counts a spell, whichever other keys her elbow catches. It never
// presses the control that has the focus, and counts once if it's held.
fn take_space(event: KeyboardEvent) -> Bool {
  if event.key != " " and event.code != "Space" { return false }
  event.prevent_default()
  if event.repeat { return false }
  commands.close_dialog()
  commands.run(:count_spell)
  true
}
