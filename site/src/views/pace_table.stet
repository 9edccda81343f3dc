// What the page has learned about each grit and stroke.
import extra/data_table
import ../rules/credit { Progress }
import ../rules/mirror { Mirror }
import ../rules/rows { PaceRow }
import ./amount { Amount }
import ./table_controls { SortButtons }

pub view PaceTable(current: Mirror, progress: Progress) {
  // One page has room for every set-up that there is.
  var query = data_table.Query { page_size: 100 }

  live columns = [
    data_table.column("used.grit", "Grit"),
    data_table.column("used.stroke", "Stroke"),
    data_table.column("used.top", "Side"),
    data_table.column("spells", "Spells"),
    data_table.column("nanometers", "Credited"),
    data_table.column("rounded_pace", "Pace a spell"),
  ]
  live all_rows = rows.pace_rows(current.journal.entries, progress)
  live table =
    data_table.table(@all_rows, row => row_id(row), @columns, @query, on.query: @query = value)

  <section class="panel stack paces">
    <hgroup>
      <h2>"What each grit and stroke does"</h2>
      <p class="muted">
        "A plus deepens the hollow, and a minus flattens it. The pace follows your latest readings."
      </p>
    </hgroup>
    <SortButtons table={@table}/>
    <data_table.Table table={@table} label="Paces" empty="Your first spell will start this table.">
      view cell(row, field) {
        match field {
          "used.grit" => {
            <span class="grit-name" data-grit={row.used.grit.name}>{row.used.grit.label}</span>
            if row.used == current.in_use { " " <span class="badge primary">"In use"</span> }
          }
          "used.stroke" => "{row.used.stroke.label}"
          "used.top" => "{row.used.top.label}"
          "spells" => "{row.spells}"
          "nanometers" => <Amount nanometers={row.nanometers} otherwise="Not measured"/>
          else => <Amount nanometers={row.rounded_pace} otherwise="Still learning"/>
        }
      }
    </data_table.Table>
  </section>
}

fn row_id(row: PaceRow) -> Text {
  "{row.used.grit.name} {row.used.stroke.name} {row.used.top.name}"
}
