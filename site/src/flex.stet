// The bar on the bench, flexing in slow motion after it has been struck.
import math { tau }
import ./drawing
import ./tuning { Tone }
import ./wood
import ./workshop

const ring_seconds = 2.0

// Each tone swings a whole number of times, so that its picture ends as it began.
table swings(tone: Tone) -> F64 {
  :main   => 3.0
  :first  => 7.0
  :second => 12.0
}

// How far each tone moves the bar, in the picture's units. It's empty while the bar is still.
var reaches: List<F64> = []

// This goes from 0 at the blow to 1 when the bar has stopped.
var progress = 0.0

// The bar first gives way under the mallet, and the overtones move it less than the main note does.
pub fn show_blow(along: F64) {
  ring(Tone.all.map(tone => 18.0 * workshop.modes[Int(tone)].sway_at(along) / F64(Int(tone) + 1)))
}

pub fn show_alone(chosen: Tone) {
  ring(Tone.all.map(tone => if tone == chosen { 26.0 } else { 0.0 }))
}

action ring(new_reaches: List<F64>) {
  restart if running

  if Window.matches_media("(prefers-reduced-motion: reduce)") { return }
  struck = workshop.note
  @reaches = new_reaches
  @progress = 0.0
  start = await Window.next_frame()
  while @progress < 1.0 and workshop.note == struck {
    now = await Window.next_frame()
    @progress = (now - start) / 1000.0 / ring_seconds
  }

  @reaches = []
  @progress = 0.0
}

// How far a place on the bar has moved down at this moment.
pub fn sag(along: F64) -> F64 {
  var total = 0.0
  for i, reach in @reaches {
    total += reach * workshop.modes[i].sway_at(along) * angle(Tone.all[i]).sin()
  }

  total * (1.0 - @progress) * (1.0 - @progress)
}

fn angle(tone: Tone) -> F64 { tau * swings(tone) * @progress }

// The bar bent into one tone's shape, over a ghost of the other end of its swing.
pub view ModePicture(tone: Tone) {
  live mode = workshop.modes[Int(tone)]
  live swing = 130.0 * angle(tone).cos()
  live middle = drawing.y_at(F64(wood.full_thickness) / 2.0)

  <svg
    viewBox="{drawing.left} {@middle - 195.0} {drawing.bar_length} 390"
    preserveAspectRatio="none"
    aria-hidden="true"
  >
    <polygon
      class="other-end"
      points={drawing.outline(workshop.profile, at => -@swing * @mode.sway_at(at))}
    />
    <polygon
      class="bent"
      points={drawing.outline(workshop.profile, at => @swing * @mode.sway_at(at))}
    />
  </svg>
}
