// Buttons in place of the data table's lists. While a browser has such a list open it keeps every
// key for itself, and Space would count no spell.
import fields { Fields }
import icons { Icon }
import extra/data_table
import extra/data_table/pagination { Pagination }

const page_sizes = [10, 25, 50, 100]

pub view TableFooter<T: Fields + Owned + Copy>(table: data_table.table<T>) {
  total = table.total else return

  if total == 0 { return }

  <div class="footer">
    <p class="muted" role="status">
      "{(table.offset + 1).with_commas()}–{(table.offset + table.page.size).with_commas()}"
      " of {total.with_commas()}"
    </p>
    <div class="choice">
      <span class="muted">"Rows per page"</span>
      <div class="segmented" role="group" aria-label="Rows per page">
        for size in page_sizes {
          <button
            aria-pressed={table.page_size == size}
            on.click={table.show(table.shown_query.with_page_size(size))}
          >
            "{size}"
          </button>
        }
      </div>
    </div>
    <Pagination
      page={table.page_number}
      page_count={table.page_count}
      on.change={table.show(table.shown_query.with_page(value))}
    />
  </div>
}

// These stand in for the column headers, which a table loses when its rows become cards.
pub view SortButtons<T: Fields + Owned + Copy>(table: data_table.table<T>) {
  if table.total == 0 { return }

  <div class="choice sort" role="group" aria-label="Sort by">
    <span class="muted">"Sort by"</span>
    for column in table.visible_columns key column.field {
      <button
        class="small"
        aria-pressed={table.sort?.field == column.field}
        on.click={table.click_header(column.field)}
      >
        {column.label}
        if table.sort is some(sort) and sort.field == column.field {
          <Icon name={if sort.is_descending { icons.arrow_down } else { icons.arrow_up }}/>
          <span class="sr-only">
            if sort.is_descending { "descending" } else { "ascending" }
          </span>
        }
      </button>
    }
  </div>
}
