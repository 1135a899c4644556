// The logbook's page. One outing is little to go on, so it also judges the recent ones together.
import fields
import extra/data_table
import ./climb { Direction }
import ./diagnosis
import ./findings { Headline, Suspects, TriedSuspects }
import ./listing { Listing, Row }
import ./logbook { Entry, Finished, TrialEntry }
import ./offer { TrialOffer }
import ./outing { Outing }
import ./round { kinds_for }
import ./spans { span_text }
import ./trial_card
import ./trio { Kind }

// Older outings are left out of the conclusion, since she may have improved.
const outings_pooled = 10

pub view History(entries: List<Entry>, trials: List<TrialEntry>, on.open: Finished) {
  live recent = entries.last_items(outings_pooled).list()
  live found = diagnosis.diagnose(@recent.map(entry => entry.outing))

  if entries.is_empty() {
    <p class="empty">"Finish an outing, and its route card will be kept here."</p>
    if not trials.is_empty() { <TriedSuspects trials={trials}/> }
    <Trials trials={trials} on.open={on.open(:trial(value))}/>
    return
  }

  <Headline found={@found}/>
  <section>
    pooled = if @recent.size == 1 { "outing" } else { "{@recent.size} outings" }
    <h3>"The three suspects " <small>"Over your last {pooled}"</small></h3>
    <Suspects found={@found} trials={trials}/>
  </section>
  if entries.last() is some(latest) { <TrialOffer outing={latest.outing}/> }
  <Outings entries={entries} on.open={on.open(:outing(value))}/>
  <Trials trials={trials} on.open={on.open(:trial(value))}/>
}

// The table sorts by a record's fields, so these are numbers, with 0 where she has no span.
data Spans { up: SpansOneWay, down: SpansOneWay }
data SpansOneWay { tidy: Int, tangled: Int, leaping: Int }
Spans is fields.Fields

fn spans_of(outing: Outing, direction: Direction) -> SpansOneWay {
  SpansOneWay {
    tidy: outing.span(:tidy, direction) else 0,
    tangled: outing.span(:tangled, direction) else 0,
    leaping: outing.span(:leaping, direction) else 0,
  }
}

data SpanColumn { kind: Kind, direction: Direction }

const span_columns = Direction.all.flat_map(
  direction => kinds_for(direction).map(kind => SpanColumn { kind, direction })
)

fn SpanColumn.field(self) -> Text { "cells.{@direction.name}.{@kind.name}" }

view Outings(entries: List<Entry>, on.open: Entry) {
  live rows = List.filled_by(entries.size, index => {
    Entry { ended, outing } = entries[index]
    Row { index, ended, cells: Spans { up: spans_of(outing, :up), down: spans_of(outing, :down) } }
  })

  live columns = span_columns.map(it => {
    data_table.column(it.field(), "{it.kind.label} {it.direction.name}", numeric: true)
  })

  <Listing
    noun="Outing"
    rows={@rows}
    columns={@columns}
    on.open={if entries.get(value) is some(entry) { on.open(entry) }}
  >
    view heading() {
      "Your spans " <small>"Choose an outing to see its card"</small>
    }
    view cell(row, field) {
      entry = entries.get(row.index) else return
      column = span_columns.first_where(it => it.field() == field) else return
      {span_text(entry.outing, column.kind, column.direction)}
    }
  </Listing>
}

data TrialCells { suspect: Text, verdict: Text }
TrialCells is fields.Fields

const trial_columns = [
  data_table.column("cells.suspect", "Suspect"),
  data_table.column("cells.verdict", "Verdict"),
]

view Trials(trials: List<TrialEntry>, on.open: TrialEntry) {
  live rows = List.filled_by(trials.size, index => {
    TrialEntry { ended, trial } = trials[index]
    cells = TrialCells { suspect: trial.suspect.label, verdict: trial_card.headline(trial) }
    Row { index, ended, cells }
  })

  <Listing
    id="trials"
    noun="Trial"
    rows={@rows}
    columns={trial_columns}
    on.open={if trials.get(value) is some(entry) { on.open(entry) }}
  >
    view heading() {
      "Your trials " <small>"Choose a trial to see its card"</small>
    }
    view cell(row, field) {
      if field == "cells.suspect" { {row.cells.suspect} } else { {row.cells.verdict} }
    }
  </Listing>
}
