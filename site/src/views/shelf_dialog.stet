// All of her mirrors, to put one on the bench, change it, delete it or start another.
import icons { Icon }
import widgets/dialog
import ../commands
import ../figures
import ../presses/bench_dialog { BenchDialog }
import ../rules/mirror { Mirror }
import ../store
import ./backups { BackupOpener }
import ./mirror_form { MirrorForm }

type Mode = listing | adding | editing(Mirror)

pub view ShelfDialog() {
  var mode = Mode.listing
  var is_form_changed = false

  fn leave_form() { (@mode, @is_form_changed) = (:listing, false) }

  fn choose(id: Str) {
    store.choose(id)
    commands.close_dialog()
  }

  <BenchDialog
    aria-label="Mirrors"
    has_entry={@is_form_changed}
    keeps_space={@mode is not :listing}
    on.input={@is_form_changed = @mode is not :listing}
  >
    <div class="stack" tabindex="-1">
      match @mode {
        :listing => {
          <h2>"Your mirrors"</h2>
          <ul>
            for listed in store.mirrors key listed.id {
              <Row
                listed={listed}
                on.choose={choose(listed.id)}
                on.change={@mode = :editing(listed)}
              />
            }
          </ul>
          <BackupOpener/>
          <div class="big-buttons">
            <button on.click={commands.close_dialog()}>"Close"</button>
            <button class="primary" on.click={@mode = :adding}>"New mirror"</button>
          </div>
        }
        :adding => {
          <h2>"A new mirror"</h2>
          <MirrorForm can_cancel on.done={leave_form()}/>
        }
        :editing(edited) => {
          <h2>"Change this mirror"</h2>
          <MirrorForm edited={edited} can_cancel on.done={leave_form()}/>
        }
      }
    </div>
  </BenchDialog>
}

view Row(listed: Mirror, on.choose, on.change) {
  <li>
    <button
      class="plain choice"
      aria-label="Work on {listed.name}"
      aria-current={store.on_bench?.id == listed.id}
      on.click={on.choose()}
    >
      <strong>{listed.name}</strong>
      <small>
        "{figures.design(listed.goal)}, {listed.journal.spell_count().with_noun("spell", "spells")}"
      </small>
    </button>
    <button
      class="ghost icon"
      aria-label="Edit {listed.name}"
      data-tip="Edit"
      on.click={on.change()}
    >
      <Icon name={icons.pencil}/>
    </button>
    <button
      class="ghost icon"
      aria-label="Back up {listed.name}"
      data-tip="Download a backup"
      on.click={backups.download(listed)}
    >
      <Icon name={icons.download}/>
    </button>
    <button
      class="ghost icon"
      aria-label="Delete {listed.name}"
      data-tip="Delete"
      on.click={ask_to_delete(listed)}
    >
      <Icon name={icons.trash}/>
    </button>
  </li>
}

action ask_to_delete(doomed: Mirror) {
  skip if running

  if await confirm_deletion(doomed) { store.delete_mirror(doomed.id) }
}

pub fn confirm_deletion(doomed: Mirror) -> Bool {
  await dialog.confirm(
    "Delete {doomed.name}?",
    detail: "Its whole log goes with it, and this can't be undone.",
    accept: "Delete it",
    is_destructive: true,
  )
}
