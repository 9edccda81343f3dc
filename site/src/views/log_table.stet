// Every entry, with what each spell was credited, and a way to remove any that's a mistake.
import icons { Icon }
import locale
import extra/data_table
import widgets/tabs
import ../commands
import ../figures
import ../rules/credit { Progress }
import ../rules/journal { Entry }
import ../rules/mirror { Mirror }
import ../rules/rows { EntryRow }
import ./amount { Amount }
import ./table_controls { TableFooter }

table Showing | label: Str {
  everything  | "Everything"
  readings    | "Readings"
  inspections | "Inspections"
}

fn Showing.includes(self, entry: Entry) -> Bool {
  match self {
    :everything => true
    :readings => entry.is_reading()
    :inspections => entry.is_inspection()
  }
}

pub view LogTable(current: Mirror, progress: Progress) {
  var showing = Showing.everything
  var query = data_table.Query { page_size: 10 }

  live columns = [
    data_table.column("entry", "Entry", has_data: false),
    data_table.column("details", "Details", has_data: false),
    data_table.column("at", "When", sortable: false),
    data_table.column("nanometers", "Credited", sortable: false),
    data_table.actions_column("Remove"),
  ]
  live wanted_rows = rows.entry_rows(current.journal.entries, progress, it => @showing.includes(it))
  live table =
    data_table.table(@wanted_rows, row => "{row.id}", @columns, @query, on.query: @query = value)

  <section class="panel stack log">
    <h2>"The log"</h2>
    <tabs.Tabs
      id="log"
      aria-label="Entries"
      items={Showing.all}
      selected={@showing}
      on.select={(@showing, @query.page) = (value, 1)}
    >
      view label(choice) { {choice.label} }
    </tabs.Tabs>
    <tabs.Panel id="log" class="stack">
      <data_table.Table table={@table} label="Log" empty="There's nothing here yet.">
        view cell(row, field) {
          entry = current.journal.entries.first_where(it => it.id == row.id) else return
          <Cell
            entry={entry}
            row={row}
            field={field}
            on.remove={commands.remove_entry(current.id, row.id)}
          />
        }
      </data_table.Table>
      <TableFooter table={@table}/>
    </tabs.Panel>
  </section>
}

view Cell(entry: Entry, row: EntryRow, field: Str, on.remove) {
  (title, details) = describe(entry, row.number else 0)

  match field {
    "entry" => <span
      class={if entry.is_spell() { "grit-name" } else { "check-name" }}
      data-grit={entry.spell()?.grit}
    >
      {title}
    </span>
    "details" => "{details}"
    "at" => "{locale.date_time(entry.at)}"
    "nanometers" => if entry.is_spell() {
      <Amount nanometers={row.nanometers} otherwise="Not measured"/>
    }
    else => <button class="ghost icon" aria-label="Remove {title}" on.click={on.remove()}>
      <Icon name={icons.x}/>
    </button>
  }
}

fn describe(entry: Entry, number: Int) -> (Text, Text) {
  match entry.event {
    :spell(used) =>
      ("Spell {number} of {used.grit.label}", "{used.stroke.label}, {used.top.name} on top")
    :reading(microns) => ("Depth {figures.depth(microns)}", "Measured")
    :inspection(seen) => (seen.pits.label, "Inspected at {seen.grit.label}")
  }
}
