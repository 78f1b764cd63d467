// The figures and the outlook beside the bench, and the buttons for listening to it.
import ./lookout
import ./mallet
import ./scraper
import ./wood
import ./workers
import ./workshop

pub view Summary() {
  live thickness = workshop.profile[scraper.place]

  <div class="summary" class.tuned={workshop.offsets.is_in_tune()}>
    <h2><small>"On the bench "</small>{workshop.note.label}</h2>
    <p>
      <small>"Tuning error"</small>
      <b id="error">{workshop.offsets.error_cents().with_noun("cent", "cents")}</b>
    </p>
    <p>
      <small>"Thickness at the scraper"</small>
      <span id="thickness">
        "{@thickness} shavings, "
        if @thickness == wood.safe_minimum {
          <em>"the minimum"</em>
        } else {
          "{(F64(@thickness) * wood.shaving_mm).to_fixed(2)} mm"
        }
      </span>
    </p>
    <div class="summary-end">
      <OutlookLine/>
      <div class="listen">
        <button class="small" on.click={mallet.strike(workshop.note)}>"Strike"</button>
        <button class="small" on.click={mallet.play_goal()}>"Hear the goal"</button>
      </div>
    </div>
  </div>
}

// A screen reader waits for the end of a stroke, and so doesn't read out every count.
view OutlookLine() {
  <p id="outlook" role="status" aria-busy={workshop.carver is not none}>
    if not workshop.offsets.is_in_tune() {
      match lookout.outlook {
        none if workers.needs_network(:outlook) => {
          "The outlook needs the network, and will wait for it."
        }
        none => "Looking ahead…"
        some(:on_course(cuts)) => {
          <strong class="on-course">"On course:"</strong>
          " {cuts.with_noun("cut", "cuts")} to go"
        }
        some(:off_course(cents)) => {
          <strong class="off-course">"Off course:"</strong>
          " the suggested cuts would stop {cents.with_noun("cent", "cents")} short"
        }
      }
    }
  </p>
}
