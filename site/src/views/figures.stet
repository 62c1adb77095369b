// The two towns' figures, side by side.
import fields
import extra/data_table
import ./words
import ../rules/verdict { Outcome, Verdict }

data Figure { name: Text, inspected: Text, uninspected: Text }
Figure is fields.Fields

pub view Figures(result: Verdict) {
  live columns = [
    data_table.column("name", "Measure", sortable: false),
    data_table.column("inspected", "With you", sortable: false, numeric: true),
    data_table.column("uninspected", "No inspector", sortable: false, numeric: true),
  ]
  live table = data_table.table(figures_of(result), row => row.name, @columns)

  <section class="figures">
    <data_table.Table table={@table} label="The day in figures" cards={false} class="totals">
      view cell(row, field) { <span>{@table.cell_text(row, field)}</span> }
    </data_table.Table>
    <p class="muted">
      "Both days had the same {result.inspected.passenger_count.with_commas()} passengers, who came to the same stops at the same times. The only difference was you. Waiting is time in a queue, plus time aboard a bus that you held or that was stuck behind one."
    </p>
  </section>
}

fn figures_of(result: Verdict) -> List<Figure> {
  [
    figure("Queueing at stops", result, town => words.minutes(town.waiting.queued_minutes)),
    figure("Held aboard", result, town => words.minutes(town.waiting.held_minutes)),
    figure("All waiting", result, town => words.minutes(town.waiting.minutes())),
    figure("Average wait", result, town => words.duration(town.average_seconds)),
    figure("Longest wait", result, town => words.duration(town.longest_seconds)),
    figure("All three bunched", result, town => words.minutes(town.bunched_minutes)),
  ]
}

fn figure(name: Str, result: Verdict, write: fn(Outcome) -> Text) -> Figure {
  Figure { name, inspected: write(result.inspected), uninspected: write(result.uninspected) }
}
