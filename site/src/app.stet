import ./bench { Bench }
import ./mallet
import ./marimba { Marimba }
import ./notes { Note }
import ./speaker { Speaker, WebSpeaker }
import ./workshop

with Speaker = WebSpeaker {}

view Page() {
  <main class="dark" on.keydown={mallet.play_key(event)}>
    <header class="masthead">
      <h1>"Carve a Marimba"</h1>
      <p>"Eight rough bars that clunk. Shave their undersides until they sing."</p>
      <strong id="progress" role="status">
        "{workshop.tuned_count} of {Note.all.size} in tune"
      </strong>
    </header>
    <section class="workbench" aria-label="The bench">
      <div class="band">
        <Summary/>
        <Bench/>
      </div>
    </section>
    <section class="band stage" aria-label="The set">
      <div>
        <h2>"Your marimba"</h2>
        <p class="muted">
          "Play it at any time with the keys A to K. Click a bar to put it on the bench."
        </p>
      </div>
      <Marimba/>
    </section>
  </main>
}

view Summary() {
  <div class="summary" class.tuned={workshop.offsets.is_in_tune()}>
    <h2><small>"On the bench "</small>{workshop.note.label}</h2>
    <p>
      <small>"Tuning error"</small>
      <b id="error">{workshop.offsets.error_cents().with_noun("cent", "cents")}</b>
    </p>
  </div>
}
