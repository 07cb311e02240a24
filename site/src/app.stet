import browser
import ./paint/patch
import ./plan { Patch }

view Page() {
  <main>
    <canvas
      role="img"
      aria-label="A patch of mud"
      on.mount={patch.paint(element, Patch { shore: :landing, seed: 1 }, 800)}
    ></canvas>
  </main>
}
