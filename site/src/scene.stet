// The picture of the inn.
import ./accordionist { Accordionist }
import ./backdrop { Backdrop }
import ./dancers { Dancers }
import ./flood { Flood, Pump }

// This much always shows. A wider or taller window sees more of the harbor or the roof.
const frame = "-330 0 690 400"

// What never changes has a drawing of its own, so that the browser needn't paint it at each frame.
pub view Scene() {
  <svg class="layer" viewBox={frame} preserveAspectRatio="xMidYMax meet" aria-hidden="true">
    <Backdrop/>
  </svg>
  <svg
    class="layer moving"
    viewBox={frame}
    preserveAspectRatio="xMidYMax meet"
    role="img"
    aria-label="An accordionist in a flooded cellar, under a room of dancers"
  >
    <Dancers/>
    <Accordionist/>
    <Pump/>
    <Flood/>
  </svg>
}
