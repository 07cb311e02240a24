// A dialog that shows whole patches again, as they were when they were searched.
import browser
import extra/zoomable { Zoomable }
import widgets/dialog
import ../findings { Visit }
import ../paint/patch as patch_painter
import ../state/saved_survey
import ../wording
import ./alerts { OtherNotices }
import ./pictures { Canvas, Cross, Ring, Washed }

pub view Viewer(visits: List<Visit>, first: Size, on.close) {
  var index = first
  var shows_ring = true

  visit = visits.get(@index) else return
  hidden = visit.patch.target else return
  thing = hidden.specimen.pose.thing

  <dialog.Dialog class="viewer" aria-label="A second look" on.close={on.close()}>
    <div class="latest">
      <Washed thing={thing}/>
      <p>
        <strong>{thing.title()}</strong>
        "{wording.place_of(visit, saved_survey.length)}. {wording.on_visit(visit)}."
      </p>
    </div>
    <Zoomable
      label="The patch"
      most={3.0}
      index={@index}
      count={visits.size}
      on.swipe={@index = value}
    >
      <div class="quadrat" key={visit.position}>
        <Canvas on.paint={patch_painter.paint(value, visit.patch, 1400)}/>
        if @shows_ring { <Ring target={hidden}/> }
        if visit.outcome == :mismarked and visit.answer.choice is :mark(spot) { <Cross at={spot}/> }
      </div>
    </Zoomable>
    <div class="row">
      <label><input type="checkbox" role="switch" checked={edit @shows_ring}/> "Ring it"</label>
      <button class="end" disabled={visits.size < 2} on.click={@index = (@index + 1) % visits.size}>
        "Next"
      </button>
      <button on.click={on.close()}>"Close"</button>
    </div>
    <OtherNotices/>
  </dialog.Dialog>
}
