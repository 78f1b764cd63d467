// Plays a tune round and round on the bars as they are, so that it sweetens while they're carved.
import icons { Icon }
import ./mallet
import ./tunes { Tune }

pub var tune: Tune? = none
var plays_uncarved_bars = false

pub fn toggle(chosen: Tune) {
  @tune = if @tune == chosen { none } else { chosen }
}

task play {
  restart on @tune

  playing = @tune else return
  var due = Clock.monotonic()
  loop {
    for chord in playing.chords() {
      for note in chord {
        if @plays_uncarved_bars { mallet.strike_uncarved(note) } else { mallet.strike(note) }
      }

      // A late step shortens the next wait, but a long stall isn't made up for with a rush of
      // notes.
      now = Clock.monotonic()
      due = max(due + playing.step, now + playing.step / 2)
      await sleep(due - now)
    }
  }
}

pub view Player() {
  <div class="tunes" role="group" aria-label="Tunes">
    <small class="muted">"Leave a tune playing while you carve"</small>
    for choice in Tune.all {
      <button aria-pressed={@tune == choice} on.click={toggle(choice)}>
        <Icon name={if @tune == choice { icons.pause } else { icons.play }}/>{choice.title}
      </button>
    }
    <label>
      <input type="checkbox" role="switch" checked={edit @plays_uncarved_bars}/>
      "Play it on uncarved bars"
    </label>
  </div>
}
