// The notes at the foot of the page.
import widgets/shortcuts
import ./controls
import ./tuning { Tone }

pub view Guide() {
  <section class="guide" aria-label="Workshop notes">
    <div>
      <h2>"Why a plank clunks"</h2>
      <p>
        "A struck bar flexes in several ways at once, and each makes its own tone. In a plain plank "
        "the overtones are 2.76 and 5.40 times the main note, which fits no chord."
      </p>
      <p>
        "Hollow the underside until they're {Tone.first.ratio} and {Tone.second.ratio} times the "
        "main note, and the three melt into one sound. Each overtone's gauge measures it against "
        "the main note, so lowering just the main note makes the overtones read sharper."
      </p>
      <p>
        "A cent is a hundredth of a semitone. The tuning error combines how far the three needles "
        "are outside their green bands. A gray column is a shaving that leaves a needle in its band."
      </p>
      <p>
        "Concert pitch is the A that the whole set is tuned to: 440 Hz is the standard, most concert "
        "marimbas are made at 442, and many orchestras play at 443, so choose before the first cut."
      </p>
    </div>
    <div>
      <h2>"Where to scrape"</h2>
      <p>
        "Thinning the wood lowers whichever tone bends there most. That's the main note in the "
        "middle, and the overtones on the shoulders to either side. Lightening the tips raises the "
        "note a little."
      </p>
      <p>
        "Begin with short drags to and fro at the middle, or hold the scraper still to dig. Thin "
        "wood changes fast, so finish with single clicks."
      </p>
      <p>
        "The apprentice takes one suggested cut after another. That tunes any fresh bar, but it "
        "never plans ahead, so it can't rescue every one of yours."
      </p>
    </div>
    <div>
      <h2>"Staying on course"</h2>
      <p>
        "A bar is on course if it's in tune, or if taking every suggested cut would tune it. The "
        "outlook counts those cuts, or says how far short they'd stop. Off course needn't mean "
        "ruined, since a clever hand may still tune it."
      </p>
      <p>
        "Undo takes back a whole stroke, and Put back a shaving just the latest shaving. Back on "
        "course goes back to the latest wood that was on course. Redo leads forward again from "
        "any of them."
      </p>
    </div>
    <div>
      <h2>"Keys"</h2>
      <p>"A S D F G H J K, or 1 to 8, play the bars."</p>
      <shortcuts.Sheet commands={controls.commands}/>
    </div>
  </section>
}
