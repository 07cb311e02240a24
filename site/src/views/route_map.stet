import browser
import ../paint/map
import ../state/saved_survey
import ./pictures { Canvas }

// The land is slow to paint and never changes, so the route has a canvas of its own over it.
pub view RouteMap(shows_misses: Bool = false) {
  live done = saved_survey.book.answers.size

  <div
    class="map"
    role="img"
    aria-label="A map of the reservoir, with {@done} of {saved_survey.length.patch_count()} patches checked"
  >
    <Canvas on.paint={map.paint_land(value)}/>
    <Canvas
      class="route"
      key={saved_survey.book.turn()}
      on.paint={map.paint_route(
        value, saved_survey.length, saved_survey.findings.visits, shows_misses,
      )}
    />
  </div>
}
