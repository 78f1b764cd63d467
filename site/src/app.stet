import ./bars
import ./bench { Bench }
import ./controls
import ./guide { Guide }
import ./marimba { ConcertPitch, Marimba }
import ./notes { Note }
import ./player { Player }
import ./saving
import ./speaker { Speaker, WebSpeaker }
import ./summary { Summary }
import ./tones { Tones }
import ./tools { Tools }
import ./workshop

with Speaker = WebSpeaker {}

// No handler, action or task can drop a history by making a new set, or by adopting its own wood.
claim never uses bars.Bars.new except [workshop.set]
claim never uses bars.Bars.adopt except [saving.catch_up]

// Whatever the page saves goes through the one function that says where and when it may.
claim never uses Storage.set except [saving.save]

view Page() {
  <main class="dark" on.keydown={controls.press_key(event)}>
    <header class="masthead">
      <h1>"Carve a Marimba"</h1>
      <p>"Eight rough bars that clunk. Shave their undersides until they sing."</p>
      <strong id="progress" role="status" aria-busy={saving.is_recovering}>
        "{workshop.tuned_count} of {Note.all.size} in tune"
      </strong>
    </header>
    <section class="workbench" aria-label="The bench">
      <div class="band">
        <Summary/>
        <Bench/>
        <Tools/>
      </div>
      <Tones/>
    </section>
    <section class="band stage" aria-label="The set">
      <div>
        <h2>"Your marimba"</h2>
        <p class="muted">
          "Play it at any time with the keys A to K. Click a bar to put it on the bench."
        </p>
        <ConcertPitch/>
      </div>
      <Marimba/>
      <Player/>
    </section>
    <Guide/>
    if saving.has_failed {
      <p class="alert danger unsaved" role="alert">
        "Your carving couldn't be saved on this device."
      </p>
    }
  </main>
}
