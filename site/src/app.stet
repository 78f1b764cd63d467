import ./bars
import ./bench { Bench }
import ./controls
import ./guide { Guide }
import ./lookout
import ./mallet
import ./marimba { ConcertPitch, Marimba }
import ./notes { Note }
import ./player { Player }
import ./saving
import ./scraper
import ./speaker { Speaker, WebSpeaker }
import ./tones { Tones }
import ./tools { Tools }
import ./wood
import ./workers
import ./workshop

with Speaker = WebSpeaker {}

// No handler, action or task can drop a history by making a new set, or by adopting its own wood.
claim never uses bars.Bars.new except [workshop.set]
claim never uses bars.Bars.adopt except [saving.catch_up]

// Whatever the page saves goes through the one function that says where and when it may.
claim never uses Storage.set except [saving.save]

view Page() {
  <main class="dark" on.keydown={controls.press_key(event)}>
    <header class="masthead">
      <h1>"Carve a Marimba"</h1>
      <p>"Eight rough bars that clunk. Shave their undersides until they sing."</p>
      <strong id="progress" role="status" aria-busy={saving.is_recovering}>
        "{workshop.tuned_count} of {Note.all.size} in tune"
      </strong>
    </header>
    <section class="workbench" aria-label="The bench">
      <div class="band">
        <Summary/>
        <Bench/>
        <Tools/>
      </div>
      <Tones/>
    </section>
    <section class="band stage" aria-label="The set">
      <div>
        <h2>"Your marimba"</h2>
        <p class="muted">
          "Play it at any time with the keys A to K. Click a bar to put it on the bench."
        </p>
        <ConcertPitch/>
      </div>
      <Marimba/>
      <Player/>
    </section>
    <Guide/>
    if saving.has_failed {
      <p class="alert danger unsaved" role="alert">
        "Your carving couldn't be saved on this device."
      </p>
    }
  </main>
}

view Summary() {
  live thickness = workshop.profile[scraper.place]

  <div class="summary" class.tuned={workshop.offsets.is_in_tune()}>
    <h2><small>"On the bench "</small>{workshop.note.label}</h2>
    <p>
      <small>"Tuning error"</small>
      <b id="error">{workshop.offsets.error_cents().with_noun("cent", "cents")}</b>
    </p>
    <p>
      <small>"Thickness at the scraper"</small>
      <span id="thickness">
        "{@thickness} shavings, "
        if @thickness == wood.safe_minimum {
          <em>"the minimum"</em>
        } else {
          "{(F64(@thickness) * wood.shaving_mm).to_fixed(2)} mm"
        }
      </span>
    </p>
    <div class="summary-end">
      <Outlook/>
      <div class="listen">
        <button class="small" on.click={mallet.strike(workshop.note)}>"Strike"</button>
        <button class="small" on.click={mallet.play_goal()}>"Hear the goal"</button>
      </div>
    </div>
  </div>
}

// A screen reader waits for the end of a stroke, and so doesn't read out every count.
view Outlook() {
  <p id="outlook" role="status" aria-busy={workshop.carver is not none}>
    if not workshop.offsets.is_in_tune() {
      match lookout.outlook {
        none if workers.needs_network(:outlook) => {
          "The outlook needs the network, and will wait for it."
        }
        none => "Looking ahead…"
        some(:on_course(cuts)) => {
          <strong class="on-course">"On course:"</strong>
          " {cuts.with_noun("cut", "cuts")} to go"
        }
        some(:off_course(cents)) => {
          <strong class="off-course">"Off course:"</strong>
          " the suggested cuts would stop {cents.with_noun("cent", "cents")} short"
        }
      }
    }
  </p>
}
