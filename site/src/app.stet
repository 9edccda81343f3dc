import widgets/dialog
import widgets/toasts
import widgets/tooltips
import ./presses/keyboard
import ./store
import ./views/backups
import ./views/bench { Bench }
import ./views/masthead { Masthead }
import ./views/shelf_dialog
import ./views/welcome { Welcome }
import ./voice { BrowserSpeech, Speech }

with Speech = BrowserSpeech {}

// A mirror is deleted only after a yes, and to the question about that very mirror.
claim before store.delete_mirror(id) {
  any shelf_dialog.confirm_deletion(doomed) returned true {
    doomed.id == id and any dialog.confirm(title) returned true { title == "Delete {doomed.name}?" }
  }
}

// All that's ever put back in a mirror's log is an entry that was removed from it.
claim before store.restore_entry(id, entry) {
  store.remove_entry(id, _) returned some(entry) or store.remove_last_tap(id) returned some(entry)
}

view Page() {
  <div class="page dark" on.keydown={keyboard.press(event)}>
    <Masthead/>
    <StorageProblems/>
    if store.on_bench is some(current) {
      <Bench current={current} key={current.id}/>
    } else {
      <Welcome/>
    }
    <dialog.ConfirmDialog/>
    <toasts.ToastList/>
    <tooltips.Tooltips/>
  </div>
}

view StorageProblems() {
  if store.has_save_failed {
    <p class="alert danger" role="alert">
      "This browser couldn't save your latest changes. They'll be lost when you close the page."
    </p>
  }
  if store.is_unreadable {
    <p class="alert warning" role="alert">
      "The mirrors saved in this browser couldn't be read. If you start another, they're set aside."
      <button on.click={backups.download_unreadable()}>"Download the saved text"</button>
    </p>
  }
}
