// A second look at the objects: those that were missed, and each test object beside its twin.
import browser
import ../findings { Visit }
import ../paint/patch as patch_painter
import ../plan { Patch }
import ../route { Ground }
import ../state/saved_survey
import ../state/screens
import ../wording
import ./pictures { Canvas }
import ./viewer { Viewer }

pub view WalkedPast() {
  var opened: Size? = none
  live missed = saved_survey.findings.missed

  <section class="walked-past">
    <h2>"Everything you walked past"</h2>
    if @missed.is_empty() {
      <p class="hint">"Nothing at all. If it was in the mud, you saw it."</p>
    } else {
      <button class="practice" on.click={screens.go_home()}>"Practice on these"</button>
      <p class="hint">"Choose one to see its whole patch again."</p>
      <ul class="cards">
        for i, visit in @missed {
          <li class={visit.ground().name}>
            // allow(old-index): a survey that has ended never changes, so its rows don't move.
            <CloseUp visit={visit} on.open={@opened = i}/>
            <h3>{name_of(visit)}</h3>
            <p class="ground">{wording.place_of(visit, saved_survey.length)}</p>
            <p class="hint">{wording.on_visit(visit)}</p>
          </li>
        }
      </ul>
    }
    if @opened is some(first) {
      <Viewer visits={@missed} first={first} on.close={@opened = none}/>
    }
  </section>
}

pub view Twins() {
  <section class="twins">
    <h2>"The same object, twice"</h2>
    <p class="hint">
      "Each test object lay once in rich ground and once in sparse, at the same size and angle, "
      "with the same part buried, and as far from the middle of its patch."
    </p>
    <ul class="cards">
      for pair in saved_survey.findings.comparisons key pair.rich.position {
        <Pair visits={Ground.all.map(ground => pair.on(ground))}/>
      }
    </ul>
  </section>
}

view Pair(visits: List<Visit>) {
  var opened: Size? = none

  hidden = visits[0].patch.target else return

  <li>
    <h3>
      {name_of(visits[0])} " "
      <small>"{hidden.specimen.percent_exposed()}% of its outline showing"</small>
    </h3>
    for i, visit in visits {
      <div class="twin {visit.ground().name}">
        // allow(old-index): a pair's two rows don't move.
        <CloseUp visit={visit} on.open={@opened = i}/>
        <p class="ground">{visit.ground().title}</p>
        <p class={if visit.outcome == :found { "found" } else { "missed" }}>
          {wording.on_visit(visit)}
        </p>
      </div>
    }
    if @opened is some(first) {
      <Viewer visits={visits} first={first} on.close={@opened = none}/>
    }
  </li>
}

fn name_of(visit: Visit) -> Text { visit.patch.thing()?.title() else "Nothing" }

view CloseUp(visit: Visit, on.open) {
  <button
    class="plain close-up"
    aria-label="{name_of(visit)}, {wording.place_of(visit, saved_survey.length)}"
    on.click={on.open()}
  >
    <Canvas on.paint={paint_in_turn(value, visit.patch)}/>
  </button>
}

// There may be dozens of close-ups, and painting them all at once would freeze the page.
action paint_in_turn(canvas: HTMLCanvasElement, patch: Patch) {
  queue if running

  if not canvas.is_connected { return }
  _ = await Window.next_frame()
  patch_painter.paint_close_up(canvas, patch, 360)
}
