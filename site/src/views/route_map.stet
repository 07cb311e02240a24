import browser
import ../paint/map
import ../session
import ./pictures { Canvas }

// The land is slow to paint and never changes, so the route has a canvas of its own over it.
pub view RouteMap(shows_misses: Bool = false) {
  live done = session.book.answers.size

  <div
    class="map"
    role="img"
    aria-label="A map of the reservoir, with {@done} of {session.length.patch_count()} patches checked"
  >
    <Canvas on.paint={map.paint_land(value)}/>
    <Canvas
      class="route"
      key={session.book.turn()}
      on.paint={map.paint_route(value, session.length, session.findings.visits, shows_misses)}
    />
  </div>
}
