// The large picture of the bar on the bench. Its top is for striking, and its underside for
// carving.
import ./drawing
import ./flex
import ./mallet
import ./scraper { Curl }
import ./wood
import ./workshop

const limit_y: F64 = drawing.y_at(F64(wood.safe_minimum))

pub view Bench() {
  <svg
    id="bench"
    viewBox="0 0 {drawing.width} {drawing.height}"
    role="img"
    aria-label="The {workshop.note.label} bar, from the side"
    on.pointerdown={press(event)}
    on.pointermove={move(event)}
    on.pointerup={scraper.release(event.id)}
    on.pointercancel={scraper.release(event.id)}
    on.lostpointercapture={if event.target_is_self { scraper.release(event.id) }}
  >
    <Blade/>
    <Plank/>
    <Mallet/>
    if workshop.is_uncarved {
      <text class="hint" x={drawing.x_at(0.5)} y={drawing.y_at(60.0)}>
        "Drag along the underside to carve. Click the top to strike."
      </text>
    }
    if workshop.suggested_cut is some(section) {
      <path
        id="suggestion"
        transform={underside_at(section, workshop.profile[section])}
        d="M 0 -3 L -9 -19 H 9 Z"
      />
    }
    for curl in scraper.curls { <FallingCurl curl={curl}/> }
  </svg>
}

fn press(event: PointerEvent) {
  // On a Mac, a click with Ctrl opens a menu, and the button's release is never reported.
  if event.button != 0 or event.ctrl { return }
  if is_over_top(event) {
    mallet.strike(workshop.note, along: along_of(event))
  } else if not scraper.is_held {
    scraper.press(event.id, drawing.section_at(along_of(event)))
  }
}

fn move(event: PointerEvent) {
  section = drawing.section_at(along_of(event))
  if scraper.is_held {
    // A second button arrives as a move, and the first one's release may then never be reported.
    if event.button > 0 { scraper.release(event.id) } else { scraper.drag(event.id, section) }
  } else if is_over_top(event) {
    mallet.aim(along_of(event))
  } else {
    scraper.move_to(section)
  }
}

fn along_of(event: PointerEvent) -> F64 { drawing.along_at(event.x * drawing.width / event.width) }

fn is_over_top(event: PointerEvent) -> Bool { event.y * drawing.width / event.width < limit_y }

fn underside_at(section: wood.Section, thickness: Int) -> Text {
  x = drawing.x_of(section)
  "translate({x} {drawing.y_at(F64(thickness)) + flex.sag(drawing.along_at(x))})"
}

view Blade() {
  live contact = underside_at(scraper.place, workshop.profile[scraper.place])

  <g
    class="blade"
    class.cutting={workshop.carver is not none}
    transform="{@contact} rotate({drawing.tilt_at(workshop.profile, scraper.place)})"
  >
    <rect class="handle" x="-13" y="22" width="26" height="38" rx="10"/>
    <path class="steel" d="M -50 2 H 50 Q 76 3 98 20 Q 0 36 -98 20 Q -76 3 -50 2"/>
    <circle class="rivet" cy="18" r="3.5"/>
  </g>
}

view Mallet() {
  live blows = mallet.blows[Int(workshop.note)]

  <g transform="translate({drawing.x_at(mallet.spot)} {drawing.top - 34.0})">
    <g class="mallet" class.swinging={@blows > 0} key={@blows}>
      <line x2="150" y2="-22"/>
      <circle r="15"/>
      <path d="M -8 -12 Q -1 0 -5 14 M 0 -15 Q 7 0 3 14 M -14 -5 Q -9 2 -11 10"/>
    </g>
  </g>
}

view FallingCurl(curl: Curl) {
  <g transform={underside_at(curl.section, curl.thickness)}>
    <path
      class="curl"
      style.--drift="{curl.id * 53 % 140 - 70}px"
      style.--spin="{curl.id * 197 % 600 - 300}deg"
      d="M -16 -3 C 0 -14 17 -7 13 5 C 9 15 -6 12 -4 3 C -3 -3 6 -2 5 4"
    />
  </g>
}

view Plank() {
  live outline = drawing.outline(workshop.profile, at => flex.sag(at))

  <defs>
    <linearGradient id="padauk" gradientUnits="userSpaceOnUse" x1="0" y1="50" x2="0" y2="190">
      <stop offset="0" stop-color="#e08a48"/>
      <stop offset="0.45" stop-color="#bd5a2a"/>
      <stop offset="1" stop-color="#843618"/>
    </linearGradient>
    <clipPath id="plank"><polygon points={@outline}/></clipPath>
  </defs>
  <polygon class="wood" points={@outline} fill="url(#padauk)"/>
  <g clip-path="url(#plank)">
    for depth in 4..wood.full_thickness by 7 {
      seed = F64(depth) * 0.045 + F64(workshop.note.length_mm)
      <polyline class="grain" points={drawing.grain(F64(depth), seed, at => flex.sag(at))}/>
    }
  </g>
  <polyline class="limit" points={drawing.line_at(F64(wood.safe_minimum), at => flex.sag(at))}/>
  <text class="limit-label" x={drawing.left + 10.0} y={limit_y - 9.0 + flex.sag(0.07)}>
    "safe minimum"
  </text>
}
