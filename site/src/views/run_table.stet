// The runs in order, and what they've taught about how long a grit takes.
import extra/data_table
import ../rules/runs { Run }
import ./table_controls { TableFooter }

const rows_at_first = 25

pub view RunTable(listed: List<Run>) {
  var query = data_table.Query { page_size: rows_at_first }

  live columns = [
    data_table.column("grit", "Grit", sortable: false),
    data_table.column("spells", "Spells", sortable: false),
    data_table.column("length", "Length taught", sortable: false),
  ]
  live table =
    data_table.table(listed, run => "{run.from}", @columns, @query, on.query: @query = value)

  <section class="panel stack runs">
    <hgroup>
      <h2>"How long a grit takes"</h2>
      <p class="muted">
        "A run with one grit teaches a length if it began on the curve and its last inspection is clean."
        if runs.usual_length(listed) is some(usual) {
          " The usual length is {usual.with_noun("spell", "spells")}."
        }
      </p>
    </hgroup>
    <data_table.Table table={@table} label="Runs" empty="Your first spell will start a run.">
      view cell(run, field) {
        match field {
          "grit" => <span class="grit-name" data-grit={run.grit.name}>{run.grit.label}</span>
          "spells" => "{run.spells}"
          else => if run.length is some(length) {
            "{length}"
          } else {
            <span class="muted">"None"</span>
          }
        }
      }
    </data_table.Table>
    // The footer stays while it has a page to turn, or a page size to take back.
    if listed.size > min(rows_at_first, @query.page_size) { <TableFooter table={@table}/> }
  </section>
}
