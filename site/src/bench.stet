// The large picture of the bar on the bench.
import ./drawing
import ./wood
import ./workshop

pub view Bench() {
  <svg
    id="bench"
    viewBox="0 0 {drawing.width} {drawing.height}"
    role="img"
    aria-label="The {workshop.note.label} bar, from the side"
  >
    <Plank/>
  </svg>
}

view Plank() {
  live outline = drawing.outline(workshop.profile, _ => 0.0)

  <defs>
    <linearGradient id="padauk" gradientUnits="userSpaceOnUse" x1="0" y1="50" x2="0" y2="190">
      <stop offset="0" stop-color="#e08a48"/>
      <stop offset="0.45" stop-color="#bd5a2a"/>
      <stop offset="1" stop-color="#843618"/>
    </linearGradient>
    <clipPath id="plank"><polygon points={@outline}/></clipPath>
  </defs>
  <polygon class="wood" points={@outline} fill="url(#padauk)"/>
  <g clip-path="url(#plank)">
    for depth in 4..wood.full_thickness by 7 {
      seed = F64(depth) * 0.045 + F64(workshop.note.length_mm)
      <polyline class="grain" points={drawing.grain(F64(depth), seed, _ => 0.0)}/>
    }
  </g>
  <polyline class="limit" points={drawing.line_at(F64(wood.safe_minimum), _ => 0.0)}/>
  <text class="limit-label" x={drawing.left + 10.0} y={drawing.y_at(F64(wood.safe_minimum)) - 7.0}>
    "safe minimum"
  </text>
}
