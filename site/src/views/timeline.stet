import browser
import ../chart
import ../paint/timeline as painter
import ../state/saved_survey
import ../wording
import ./pictures { Canvas }

fn describe() -> Text {
  chart.stretches(saved_survey.findings.visits)
    .map(it => "{it.shore.title} {wording.seconds(it.giving_up_ms)}")
    .join(", ")
}

pub view Timeline() {
  <section class="timeline">
    <h2>"Patch by patch"</h2>
    <p class="hint">
      "Each bar is how long you spent on one patch. Any that run off the scale stop at the top."
    </p>
    <Canvas
      role="img"
      aria-label="A chart of search times. The usual time before giving up: {describe()}"
      style.height="{chart.height}px"
      follows_size={true}
      on.paint={painter.paint(value, saved_survey.findings.visits)}
    />
    <p class="legend">
      <span class="found">"● Found"</span>
      <span class="missed">"✖ Missed"</span>
      <span>"━ Usual time before giving up"</span>
    </p>
  </section>
}
