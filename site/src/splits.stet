// The homecoming's table of a voyage's splits, beside those of the best that it raced.
import fields
import extra/data_table
import ./logbook { Logbook }
import ./race { Race }
import ./wording { clock_text, gap_text }

const stages = ["First fetch", "Second fetch", "Third fetch", "Home"]

data Split { stage: Text, time: Text, best: Text, gap: Text }
Split is fields.Fields

fn splits_of(logbook: Logbook, race: Race) -> List<Split> {
  List.filled_by(logbook.splits.size, i => Split {
    stage: stages[i],
    time: clock_text(logbook.splits[i]),
    best: race.rival().map(rival => clock_text(rival.splits[i])) else "",
    gap: race.gap(logbook, i).map(gap_text) else "",
  })
}

fn columns_of(race: Race) -> List<data_table.Column> {
  var headings: List<(Str, Str)> = [("stage", "Split"), ("time", "You")]
  if race.rival() is some(rival) {
    headings.push(("best", if race.best?.time() == rival.time() { "Best" } else { "Old best" }))
    headings.push(("gap", "Gap"))
  }

  headings.map(((field, label)) => {
    data_table.column(field, label, sortable: false, numeric: field != "stage")
  })
}

pub view Splits(logbook: Logbook, race: Race) {
  live table = data_table.table(splits_of(logbook, race), split => split.stage, columns_of(race))

  <data_table.Table table={@table} label="Splits" cards={false} class="splits"/>
}
