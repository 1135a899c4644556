// The logbook's page. One outing is little to go on, so it also judges the recent ones together.
import fields
import locale
import extra/data_table
import ./diagnosis
import ./findings { Headline, Suspects, TriedSuspects }
import ./logbook { Entry, Finished, TrialEntry }
import ./offer { TrialOffer }
import ./outing { Outing }
import ./climb { Direction }
import ./spans { span_text }
import ./trial_card
import ./trio { Kind }

// Older outings are left out of the conclusion, since she may have improved.
const outings_pooled = 10

// The spans are numbers so that they sort, with 0 where she has none.
data Line {
  index: Int,
  ended: Moment,
  tidy_up: Int,
  tangled_up: Int,
  leaping_up: Int,
  tidy_down: Int,
  tangled_down: Int,
}

Line is fields.Fields

table SpanColumn | label: Str     | kind: Kind | direction: Direction {
  tidy_up        | "Tidy up"      | :tidy      | :up
  tangled_up     | "Tangled up"   | :tangled   | :up
  leaping_up     | "Leaping up"   | :leaping   | :up
  tidy_down      | "Tidy down"    | :tidy      | :down
  tangled_down   | "Tangled down" | :tangled   | :down
}

fn line_for(index: Int, entry: Entry) -> Line {
  Line {
    index,
    ended: entry.ended,
    tidy_up: span_in(entry.outing, :tidy_up),
    tangled_up: span_in(entry.outing, :tangled_up),
    leaping_up: span_in(entry.outing, :leaping_up),
    tidy_down: span_in(entry.outing, :tidy_down),
    tangled_down: span_in(entry.outing, :tangled_down),
  }
}

fn span_in(outing: Outing, column: SpanColumn) -> Int {
  outing.span(column.kind, column.direction) else 0
}

pub view History(entries: List<Entry>, trials: List<TrialEntry>, on.open: Finished) {
  live recent = entries.last_items(outings_pooled).list()
  live found = diagnosis.diagnose(@recent.map(entry => entry.outing))

  if entries.is_empty() {
    <p class="empty">"Finish an outing, and its route card will be kept here."</p>
    if not trials.is_empty() { <TriedSuspects trials={trials}/> }
    <Trials trials={trials} on.open={on.open(:trial(value))}/>
    return
  }

  <Headline found={@found}/>
  <section>
    pooled = if @recent.size == 1 { "outing" } else { "{@recent.size} outings" }
    <h3>"The three suspects " <small>"Over your last {pooled}"</small></h3>
    <Suspects found={@found} trials={trials}/>
  </section>
  if entries.last() is some(latest) { <TrialOffer outing={latest.outing}/> }
  <section>
    <h3>"Your spans " <small>"Choose an outing to see its card"</small></h3>
    <Outings entries={entries} on.open={on.open(:outing(value))}/>
  </section>
  <Trials trials={trials} on.open={on.open(:trial(value))}/>
}

view Outings(entries: List<Entry>, on.open: Entry) {
  live lines = List.filled_by(entries.size, index => line_for(index, entries[index]))
  live columns = [data_table.column("ended", "Outing")]
    + SpanColumn.all.map(column => data_table.column(column.name, column.label, numeric: true))
  live table = data_table.table(@lines, line => "{line.index}", @columns, default_sort: "-ended")

  <data_table.Table table={@table} label="Outings">
    view cell(line, field) {
      entry = entries.get(line.index) else return
      if SpanColumn.from_name(field) is some(column) {
        {span_text(entry.outing, column.kind, column.direction)}
      } else {
        <button class="link" on.click={on.open(entry)}>{locale.date_time(entry.ended)}</button>
      }
    }
  </data_table.Table>
  if @table.page_count > 1 { <data_table.Footer table={@table}/> }
}

data TrialLine { index: Int, ended: Moment, suspect: Text, verdict: Text }
TrialLine is fields.Fields

fn trial_line_for(index: Int, entry: TrialEntry) -> TrialLine {
  TrialLine {
    index,
    ended: entry.ended,
    suspect: entry.trial.suspect.label,
    verdict: trial_card.headline(entry.trial),
  }
}

view Trials(trials: List<TrialEntry>, on.open: TrialEntry) {
  live lines = List.filled_by(trials.size, index => trial_line_for(index, trials[index]))
  live columns = [
    data_table.column("ended", "Trial"),
    data_table.column("suspect", "Suspect"),
    data_table.column("verdict", "Verdict"),
  ]
  live table = data_table.table(@lines, line => "{line.index}", @columns, default_sort: "-ended")

  if trials.is_empty() { return }
  <section id="trials">
    <h3>"Your trials " <small>"Choose a trial to see its card"</small></h3>
    <data_table.Table table={@table} label="Trials">
      view cell(line, field) {
        entry = trials.get(line.index) else return
        if field == "ended" {
          <button class="link" on.click={on.open(entry)}>{locale.date_time(entry.ended)}</button>
        } else {
          {@table.cell_text(line, field)}
        }
      }
    </data_table.Table>
    if @table.page_count > 1 { <data_table.Footer table={@table}/> }
  </section>
}
