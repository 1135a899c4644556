// The logbook's page. One outing is little to go on, so it also judges the recent ones together.
import fields
import locale
import extra/data_table
import ./diagnosis
import ./findings { Headline, Suspects }
import ./logbook { Entry }
import ./outing { Outing }
import ./climb { Direction }
import ./spans { span_text }
import ./trio { Kind }

// Older outings are left out of the verdict, since she may have improved.
const outings_pooled = 10

// The spans are numbers so that they sort, with 0 where she has none.
data Line {
  index: Int,
  ended: Moment,
  tidy_up: Int,
  tangled_up: Int,
  leaping_up: Int,
  tidy_down: Int,
  tangled_down: Int,
}

Line is fields.Fields

table SpanColumn | label: Str     | kind: Kind | direction: Direction {
  tidy_up        | "Tidy up"      | :tidy      | :up
  tangled_up     | "Tangled up"   | :tangled   | :up
  leaping_up     | "Leaping up"   | :leaping   | :up
  tidy_down      | "Tidy down"    | :tidy      | :down
  tangled_down   | "Tangled down" | :tangled   | :down
}

fn line_for(index: Int, entry: Entry) -> Line {
  Line {
    index,
    ended: entry.ended,
    tidy_up: span_in(entry.outing, :tidy_up),
    tangled_up: span_in(entry.outing, :tangled_up),
    leaping_up: span_in(entry.outing, :leaping_up),
    tidy_down: span_in(entry.outing, :tidy_down),
    tangled_down: span_in(entry.outing, :tangled_down),
  }
}

fn span_in(outing: Outing, column: SpanColumn) -> Int {
  outing.span(column.kind, column.direction) else 0
}

pub view History(entries: List<Entry>, on.open: Entry) {
  live recent = entries.last_items(outings_pooled).list()
  live found = diagnosis.diagnose(@recent.map(entry => entry.outing))

  if entries.is_empty() {
    <p class="empty">"Finish an outing, and its route card will be kept here."</p>
    return
  }

  <Headline found={@found}/>
  <section>
    <h3>
      "The three suspects " <small>"Over your last {@recent.size.with_noun("outing")}"</small>
    </h3>
    <Suspects found={@found}/>
  </section>
  <section>
    <h3>"Your spans " <small>"Choose an outing to see its card"</small></h3>
    <Outings entries={entries} on.open={on.open(value)}/>
  </section>
}

view Outings(entries: List<Entry>, on.open: Entry) {
  live lines = List.filled_by(entries.size, index => line_for(index, entries[index]))
  live columns = [data_table.column("ended", "Outing")]
    + SpanColumn.all.map(column => data_table.column(column.name, column.label, numeric: true))
  live table = data_table.table(@lines, line => "{line.index}", @columns, default_sort: "-ended")

  <data_table.Table table={@table} label="Outings">
    view cell(line, field) {
      entry = entries.get(line.index) else return
      if SpanColumn.from_name(field) is some(column) {
        {span_text(entry.outing, column.kind, column.direction)}
      } else {
        <button class="link" on.click={on.open(entry)}>{locale.date_time(entry.ended)}</button>
      }
    }
  </data_table.Table>
  if @table.page_count > 1 { <data_table.Footer table={@table}/> }
}
