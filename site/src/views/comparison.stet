// The two grounds side by side, as bars and as a table.
import fields
import extra/data_table
import ../findings { Tally }
import ../giving_up { least_on_each_shore }
import ../route { Ground }
import ../wording { seconds }

pub view Bars(rich: Tally, sparse: Tally) {
  longest = max(rich.giving_up_ms else 0, sparse.giving_up_ms else 0)

  <div class="side-by-side">
    <figure class="bars pace">
      <figcaption>"Time before giving up on an empty patch"</figcaption>
      <Bar
        ground={:rich}
        part={rich.giving_up_ms else 0}
        whole={longest}
        label={seconds(rich.giving_up_ms)}
      />
      <Bar
        ground={:sparse}
        part={sparse.giving_up_ms else 0}
        whole={longest}
        label={seconds(sparse.giving_up_ms)}
      />
    </figure>
    <figure class="bars misses">
      <figcaption>"Equally hard objects missed"</figcaption>
      <Bar ground={:rich} part={rich.tests_missed} whole={rich.tests} label={misses(rich)}/>
      <Bar ground={:sparse} part={sparse.tests_missed} whole={sparse.tests} label={misses(sparse)}/>
    </figure>
  </div>
}

pub view GivingUpRule() {
  <p class="hint giving-up">
    "A ground's time before giving up is the average of its shores' medians, over the halves of the "
    "survey that count. A half is a rich shore and its sparse neighbor, and counts if at least "
    "{least_on_each_shore} empty patches were waved on at each. If neither counts, it's the median for "
    "the whole ground."
  </p>
}

fn misses(tally: Tally) -> Text { "{tally.tests_missed} of {tally.tests}" }

view Bar(ground: Ground, part: Int, whole: Int, label: Str) {
  <div class="bar {ground.name}">
    <span class="ground">{ground.title}</span>
    <strong>{label}</strong>
    <div class="track"><div style.width="{100.0 * F64(part) / F64(max(whole, 1))}%"></div></div>
  </div>
}

pub data Measure { name: Text, rich: Text, sparse: Text }
pub Measure is fields.Fields

fn measures(rich: Tally, sparse: Tally) -> List<Measure> {
  [
    measure("Patches that held something", rich, sparse, it => "{it.objects} of {it.patches}"),
    measure(
      "Time before giving up on an empty patch",
      rich,
      sparse,
      it => seconds(it.giving_up_ms),
    ),
    measure("Time on a patch with a test object", rich, sparse, it => seconds(it.testing_ms)),
    measure("Time to find those that you found twice", rich, sparse, it => seconds(it.finding_ms)),
    measure("Test objects missed", rich, sparse, it => misses(it)),
    measure("Marks on plain mud", rich, sparse, it => "{it.false_marks}"),
  ]
}

fn measure(name: Str, rich: Tally, sparse: Tally, show: fn(Tally) -> Text) -> Measure {
  Measure { name, rich: show(rich), sparse: show(sparse) }
}

pub view ComparisonTable(rich: Tally, sparse: Tally) {
  live columns = [
    data_table.column("name", "Measure", sortable: false, cell_class: "wrap"),
    data_table.column("rich", "Rich", sortable: false, numeric: true),
    data_table.column("sparse", "Sparse", sortable: false, numeric: true),
  ]
  live table = data_table.table(measures(rich, sparse), row => row.name, @columns)

  <data_table.Table table={@table} label="Rich and sparse ground compared" cards={false}/>
}
