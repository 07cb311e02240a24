// Your record: every survey that has ended, and what they come to together.
import browser
import fields
import icons { Icon }
import extra/data_table
import widgets/dialog
import ../chart
import ../paint/trend
import ../record { Line, Totals }
import ../state/saved_record
import ../state/screens
import ../wording { seconds }
import ./alerts { HeadingAlerts, UnsavedRecord }
import ./comparison { GivingUpRule }
import ./pictures { Canvas }
import ./start { Start }
import ./verdicts { Verdicts }

pub view YourRecord() {
  <article class="report record">
    <div class="summary">
      <button class="ghost back" on.click={screens.close_record()}>
        <Icon name={icons.arrow_left}/> "Back"
      </button>
      <HeadingAlerts/>
      <p class="eyebrow">"Anything in the Mud"</p>
      <h1 tabindex="-1" autofocus>"Your record"</h1>
      <p class="lede">
        if saved_record.lines.is_empty() {
          "Nothing here yet. Walk a survey to its last patch, or finish it early, and it gets a line. "
          "As the lines add up, they'll show what's more than chance."
        } else {
          "You've finished {saved_record.lines.size.with_noun("survey", "surveys")}."
        }
      </p>
      <UnsavedRecord/>
    </div>
    if saved_record.lines.is_empty() {
      <section class="again"><Start/></section>
    } else {
      <Sums totals={saved_record.totals}/>
      <Verdicts counts={saved_record.totals.evidence} scope="All surveys together"/>
      <Trend/>
      <Lines/>
      <div><button on.click={ask_to_clear()}>"Clear the record"</button></div>
    }
  </article>
}

action ask_to_clear() {
  skip if running

  detail = "Every line will be lost for good. The survey that you have now isn't touched."
  if await dialog.confirm(
    "Clear the record?",
    detail: detail,
    accept: "Clear",
    is_destructive: true,
  ) {
    saved_record.clear()
  }
}

fn out_of(part: Int, whole: Int) -> Text { "{part.with_commas()} of {whole.with_commas()}" }

view Sums(totals: Totals) {
  <dl class="totals">
    <div><dt>"Patches checked"</dt><dd>{totals.patches.with_commas()}</dd></div>
    <div><dt>"Things found"</dt><dd>{out_of(totals.found, totals.things)}</dd></div>
    <div class="rich">
      <dt>"Test objects missed in " <span class="ground">"rich ground"</span></dt>
      <dd>{out_of(totals.missed_in_rich, totals.pairs)}</dd>
    </div>
    <div class="sparse">
      <dt>"Test objects missed in " <span class="ground">"sparse ground"</span></dt>
      <dd>{out_of(totals.missed_in_sparse, totals.pairs)}</dd>
    </div>
  </dl>
}

view Trend() {
  <section class="timeline">
    <h2>"Survey by survey"</h2>
    <p class="hint">
      "How long you usually looked before giving up on an empty patch. Any time that runs off the "
      "scale stops at the top."
    </p>
    <Canvas
      key={saved_record.lines}
      role="img"
      aria-label="A chart of the two times before giving up, survey by survey. They're also in the table below."
      style.height="{chart.height}px"
      follows_size={true}
      on.paint={trend.paint(value, saved_record.lines)}
    />
    <p class="legend">
      <span class="rich ground">"● Rich ground"</span>
      <span class="sparse ground">"◆ Sparse ground"</span>
    </p>
  </section>
}

pub data Row {
  survey: Text,
  patches: Int,
  found: Text,
  rich_time: Text,
  sparse_time: Text,
  rich_missed: Text,
  sparse_missed: Text,
}

pub Row is fields.Fields

fn rows(lines: [Line]) -> List<Row> {
  List.filled_by(lines.size, i => {
    line = lines[i]
    Row {
      survey: "{i + 1}. {line.length.title}",
      patches: line.patches,
      found: out_of(line.found, line.things),
      rich_time: seconds(line.rich.giving_up_ms),
      sparse_time: seconds(line.sparse.giving_up_ms),
      rich_missed: out_of(line.rich.tests_missed, line.pairs),
      sparse_missed: out_of(line.sparse.tests_missed, line.pairs),
    }
  })
}

view Lines() {
  live columns = [
    data_table.column("survey", "Survey", sortable: false),
    data_table.column("patches", "Patches", sortable: false, numeric: true),
    data_table.column("found", "Found", sortable: false, numeric: true),
    data_table.column("rich_time", "Time in rich", sortable: false, numeric: true),
    data_table.column("sparse_time", "Time in sparse", sortable: false, numeric: true),
    data_table.column("rich_missed", "Missed in rich", sortable: false, numeric: true),
    data_table.column("sparse_missed", "Missed in sparse", sortable: false, numeric: true),
  ]
  live table = data_table.table(rows(saved_record.lines), row => row.survey, @columns)

  <section class="lines">
    <h2>"Every survey"</h2>
    <p class="hint">
      "The times are those before giving up, and the misses are of test objects alone."
    </p>
    <data_table.Table table={@table} label="Your surveys, oldest first"/>
    if saved_record.lines.size > (data_table.Query {}).page_size {
      <data_table.Footer table={@table}/>
    }
    <GivingUpRule/>
    <p class="hint">"Lines from before that rule keep the figures that they had."</p>
  </section>
}
