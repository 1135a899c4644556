// One of the logbook's tables, which lists its entries a page at a time, with the newest first.
import fields
import locale
import extra/data_table

// An entry's place in its list, and what it can be sorted by.
pub data Row<T> { index: Int, ended: Moment, cells: T }
pub Row<T: fields.Fields> is fields.Fields

// Each row starts with its date, which gives the row's index to `on.open`. The other columns name
// fields inside `cells`, and `cell` draws those.
pub view Listing<T: fields.Fields + Copy + Owned>(
  noun: Str,
  rows: List<Row<T>>,
  columns: [data_table.Column],
  heading: view(),
  cell: view(Row<T>, Text),
  on.open: Int,
  ...section,
) {
  live all_columns = [data_table.column("ended", noun)] + columns
  live table = data_table.table(rows, row => "{row.index}", @all_columns, default_sort: "-ended")

  if rows.is_empty() { return }
  <section ...>
    <h3>heading()</h3>
    <data_table.Table table={@table} label="{noun}s">
      view cell(row, field) {
        if field == "ended" {
          <button class="link" on.click={on.open(row.index)}>{locale.date_time(row.ended)}</button>
        } else {
          cell(row, field)
        }
      }
    </data_table.Table>
    if @table.page_count > 1 { <data_table.Footer table={@table}/> }
  </section>
}
