// Saves a mirror to a file and opens one, since a browser's storage may not last as long as the
// work.
import browser
import json
import widgets/toasts
import ../rules/mirror { Mirror }
import ../store

pub fn download(saved: Mirror) {
  Files.download(File([json.encode(saved)], "{saved.name}.mirror.json"))
}

pub view BackupOpener() {
  // A new key replaces the field, so that the same file can be chosen again.
  var attempts = 0

  <label>
    "Open a backup"
    <input
      type="file"
      accept=".json"
      key={@attempts}
      on.change={
        for file in event.files { open(file) }
        @attempts += 1
      }
    />
  </label>
}

action open(file: File) {
  queue if running

  if await Files.read_text(file) is some(text) and json.try_decode<Mirror>(text) is some(opened) {
    store.add_copy(opened)
    toasts.show("Opened {opened.name}.", kind: :success)
  } else {
    toasts.show("That file isn't a backup of a mirror.", kind: :error)
  }
}
