// A row for each of the bar's three tones: what it is, what a shaving would do to it, and a gauge.
import icons { Icon }
import ./drawing
import ./flex { ModePicture }
import ./mallet
import ./scraper
import ./tuning { Cents, Tone }
import ./wood
import ./workshop

const tallest_column = 24.0

live shifts = tuning.shifts(workshop.goal, workshop.profile)

pub view Tones() {
  <div class="band legend">
    <small class="aside">"How it flexes"</small>
    <small>
      "A shaving here moves the needle " <span class="helps">"closer"</span> " or "
      <span class="harms">"further off"</span> ". Up is sharper, and down is flatter."
    </small>
    <small class="aside">"Bring all three needles into line"</small>
  </div>
  for tone in Tone.all {
    <div class="band tone tone-{tone.name}" role="group" aria-label={tone.label}>
      <Name tone={tone}/>
      <Chart tone={tone}/>
      <Gauge tone={tone}/>
    </div>
  }
}

view Name(tone: Tone) {
  <button
    class="plain name"
    aria-label="Hear the {tone.label.lower_ascii()}"
    on.click={mallet.play_alone(tone)}
  >
    <span class="line">
      <b><Icon name={icons.volume_2}/>" {tone.label}"</b>
      <small class="hertz">"{workshop.modes[Int(tone)].hertz.to_fixed(0)} Hz"</small>
    </span>
    <ModePicture tone={tone}/>
  </button>
}

// Each column stands under the section that it's about.
view Chart(tone: Tone) {
  live cents = @shifts.map(section => section[Int(tone)])
  live scale = tallest_column / max(@cents.map(shift => shift.abs()).max() else 0.0, 1.0)
  live here = @cents[scraper.place]

  <svg
    class="chart"
    viewBox="0 -30 {drawing.width} 60"
    role="img"
    aria-label="A shaving at the scraper moves it by {signed(@here)} cents"
  >
    <rect class="cursor" x={drawing.x_of(scraper.place) - 12.0} y="-30" width="24" height="60"/>
    <line class="axis" x1={drawing.left} x2={drawing.x_at(1.0)}/>
    for section in 0..wood.section_count {
      shift = @cents[section]
      <rect
        class="shift {workshop.offsets.effect(tone, shift).name}"
        x={drawing.x_of(section) - 7.0}
        y={min(-shift * @scale, 0.0)}
        width="14"
        height={shift.abs() * @scale}
        rx="2"
      />
    }
    <text x={drawing.x_of(scraper.place)} class.below={@here > 0.0}>{signed(@here)}</text>
  </svg>
}

fn signed(cents: F64) -> Text {
  if cents < 0.0 { "−{cents.abs().to_fixed(1)}" } else { "+{cents.to_fixed(1)}" }
}

view Gauge(tone: Tone) {
  live cents = workshop.offsets.of_tone(tone)

  <div class="gauge" class.true={workshop.offsets.is_true(tone)}>
    <span class="line">
      <small class="goal">{goal_text(tone)}</small>
      <b class="offset">{offset_text(@cents)}</b>
    </span>
    <div class="track">
      <span class="allowance" style.width="{2.0 * needle_percent(tone, tone.allowance)}%"></span>
      <span class="needle" style.left="{50.0 + needle_percent(tone, @cents)}%"></span>
    </div>
  </div>
}

fn goal_text(tone: Tone) -> Text {
  if tone == :main { return "Goal {workshop.goal.hertz().to_fixed(0)} Hz" }
  ratio = workshop.modes[Int(tone)].hertz / workshop.modes[0].hertz
  "×{ratio.to_fixed(2)}, goal ×{tone.ratio}"
}

fn offset_text(cents: Cents) -> Text {
  if cents == 0 { return "exact" }
  side = if cents > 0 { "sharp" } else { "flat" }
  "{cents.abs().with_noun("cent", "cents")} {side}"
}

// The scale is stretched near the goal, so that one gauge shows both an octave and a few cents.
fn needle_percent(tone: Tone, cents: Int) -> F64 {
  (8.0 * (F64(cents) / F64(tone.allowance)).asinh()).clamp(-49.0, 49.0)
}
