// Saves a mirror to a file and opens one, since a browser's storage may not last as long as the
// work.
import browser
import icons { Icon }
import json
import uploads
import widgets/toasts
import ../rules/mirror { Mirror }
import ../store

pub fn download(saved: Mirror) {
  Files.download(File([json.encode(saved)], "{saved.name}.mirror.json"))
  store.record_backup(saved)
}

pub fn download_unreadable() {
  text = store.saved_text() else return
  Files.download(File([text], "unreadable-mirrors.txt"))
}

pub view BackupReminder(current: Mirror) {
  <div class="reminder" role="status">
    if current.is_due_for_backup() {
      <span class="warning">"This log is due for a backup."</span>
      <button on.click={download(current)}>
        <Icon name={icons.download} class="wide-only"/>"Back up now"
      </button>
    }
  </div>
}

pub view BackupOpener() {
  <uploads.FileButton
    class="ghost"
    accept=".json"
    multiple={false}
    on.files={for file in value { open(file) }}
  >
    <Icon name={icons.folder_open}/>
    "Open a backup"
  </uploads.FileButton>
}

action open(file: File) {
  queue if running

  if await Files.read_text(file) is some(text) and json.try_decode<Mirror>(text) is some(opened) {
    store.add_copy(opened)
    toasts.show("Opened {opened.name}.", kind: :success)
  } else {
    toasts.show("That file isn't a backup of a mirror.", kind: :error)
  }
}
