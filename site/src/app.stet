import widgets/dialog
import widgets/toasts
import ./commands
import ./store
import ./views/bench { Bench }
import ./views/welcome { Welcome }

view Page() {
  <div class="page dark" on.keydown={commands.press(event)}>
    <header class="masthead">
      <p class="wordmark"><img src="/icon.svg" alt=""/><span>"Mirror Grinding Companion"</span></p>
    </header>
    <StorageProblems/>
    if store.on_bench is some(current) {
      <Bench current={current} key={current.id}/>
    } else {
      <Welcome/>
    }
    <dialog.ConfirmDialog/>
    <toasts.ToastList/>
  </div>
}

view StorageProblems() {
  if store.has_save_failed {
    <p class="alert danger" role="alert">
      "This browser couldn't save your latest changes. They'll be lost when you close the page."
    </p>
  }
  if store.is_unreadable {
    <p class="alert warning" role="alert">
      "The mirrors saved in this browser couldn't be read. If you start another, they're set aside."
    </p>
  }
}
