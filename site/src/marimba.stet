// The whole set, seen from above.
import icons { Icon }
import ./drawing
import ./lookout
import ./mallet
import ./notes { Note, Pitch }
import ./workshop

pub view Marimba() {
  <div class="frame" role="group" aria-label="The marimba">
    for note in Note.all { <Bar note={note}/> }
  </div>
}

// These are buttons because the arrow keys move the scraper, and a select would keep the keys that
// carve to itself.
pub view ConcertPitch() {
  <div class="pitch">
    <small id="pitch-label" class="muted">"Concert pitch"</small>
    <div class="segmented" role="group" aria-labelledby="pitch-label">
      for pitch in Pitch.all {
        <button aria-pressed={pitch == workshop.pitch} on.click={workshop.choose_pitch(pitch)}>
          "{pitch.hertz} Hz"
        </button>
      }
    </div>
  </div>
}

view Bar(note: Note) {
  live offsets = workshop.offsets_of(note)
  live blows = mallet.blows[Int(note)]
  live is_off_course = lookout.outlook_of(note) is some(:off_course(_))
  live state = if @offsets.is_in_tune() {
    "in tune"
  } else {
    "{@offsets.error_cents().with_commas()} off"
  }

  // The wood goes from sawn gray to oiled red as it comes into tune.
  live polish = 100 - min(@offsets.error_cents() / 20, 100)

  <div class="slot" class.tuned={@offsets.is_in_tune()}>
    <button
      class="plain bar"
      aria-label={note.label}
      aria-pressed={note == workshop.note}
      aria-describedby={if @is_off_course { some("off-course-{note.name}") } else { none }}
      style.height="{note.length_mm * 100 / Note.c4.length_mm}%"
      style.--polish="{@polish}%"
      on.pointerdown={if event.button == 0 { mallet.strike(note) }}
      on.click={
        workshop.put_on_bench(note)

        // A click that came from the keyboard had no pointer to strike the bar.
        if event.click_count == 0 { mallet.strike(note) }
      }
    >
      <b>{note.label}</b>
      <kbd>{note.letter}</kbd>
      if @blows > 0 { <span class="flash" key={@blows}></span> }
    </button>
    <svg viewBox="0 50 {drawing.width} 150" aria-hidden="true">
      <polygon points={drawing.outline(workshop.profile_of(note), _ => 0.0)}/>
    </svg>
    <small class="state">
      if @offsets.is_in_tune() { <Icon name={icons.check}/> } {@state}
    </small>
    if @is_off_course {
      <small class="mark" id="off-course-{note.name}">
        <Icon name={icons.triangle_alert}/>"off course"
      </small>
    }
  </div>
}
