import browser
import ../paint/map
import ../session

// The land is slow to paint and never changes, so the route has a canvas of its own over it.
pub view RouteMap(shows_misses: Bool = false) {
  live done = session.book.answers.size

  <div
    class="map"
    role="img"
    aria-label="A map of the reservoir, with {@done} of {session.length.patch_count()} patches checked"
  >
    <canvas on.mount={map.paint_land(element)}></canvas>
    <canvas
      class="route"
      key={session.book.turn()}
      on.mount={map.paint_route(element, session.length, session.findings.visits, shows_misses)}
    ></canvas>
  </div>
}
