// The advice and the buttons beside the bench.
import icons { Icon }
import ./lookout
import ./player
import ./scraper
import ./workers
import ./workshop

table Stage | title: Str                | words: Str {
  carving   | "Suggested cut"           | "The green mark shows the one shaving that helps most."
  astray    | "Suggested cut"           | "Off course needn't mean ruined: a clever hand may still tune it."
  stuck     | "No single shaving helps" | "Go back on course, put back some shavings, or take a fresh bar."
  tuned     | "This bar is in tune"     | "All three tones are in line, so there's nothing to cut."
  finished  | "You've made a marimba!"  | "All eight bars are in tune. Play something."
}

live stage = if workshop.first_untuned is none {
  Stage.finished
} else if workshop.offsets.is_in_tune() {
  Stage.tuned
} else if workshop.suggested_cut is none {
  Stage.stuck
} else if lookout.is_off_course {
  Stage.astray
} else {
  Stage.carving
}

pub view Tools() {
  <div class="tools">
    <Advice/>
    <div class="history">
      <button class="ghost small" disabled={not workshop.can_undo} on.click={workshop.undo()}>
        <Icon name={icons.undo_2}/>"Undo"
      </button>
      <button class="ghost small" disabled={not workshop.can_redo} on.click={workshop.redo()}>
        <Icon name={icons.redo_2}/>"Redo"
      </button>
      <button class="ghost small" disabled={workshop.is_uncarved} on.click={workshop.start_over()}>
        "Fresh bar"
      </button>
    </div>
    <Retreat/>
  </div>
}

view Retreat() {
  <div class="retreat">
    <button
      class="small"
      disabled={not workshop.can_put_back}
      on.click={workshop.put_back_shaving()}
    >
      "Put back a shaving"
    </button>
    <button
      class="small"
      aria-pressed={workshop.is_searching}
      disabled={not lookout.is_off_course}
      on.click={lookout.toggle_search()}
    >
      "Back on course"
    </button>
  </div>
  <p
    id="search"
    role="status"
    aria-busy={workshop.is_searching and not workers.needs_network(:search)}
  >
    match workshop.search {
      none => {}
      some(:looking(_)) if workers.needs_network(:search) => {
        "Back on course needs the network. Press again to stop."
      }
      some(:looking(count)) => {
        "Looking back: shaving {count} of {workshop.shavings_taken}… Press again to stop."
      }
      some(:went_back(count)) => "Put back {Int(count).with_noun("shaving", "shavings")}."
      some(:found_nothing) => "Nothing in this bar's history is on course. Try Fresh bar."
    }
  </p>
}

view Advice() {
  <div class="advice stage-{@stage.name}">
    <div role="status">
      <h3>{@stage.title}</h3>
      <p>{@stage.words}</p>
    </div>
    <button
      class="primary"
      disabled={workshop.suggested_cut is none}
      on.click={scraper.take_suggested_cut()}
    >
      "Take the suggested cut"
    </button>
    if @stage == :tuned and workshop.first_untuned is some(next) {
      <button class="next" on.click={workshop.put_on_bench(next)}>"Carve {next.label} next"</button>
    } else if @stage == :finished {
      <button class="next" on.click={player.toggle(player.tune else :sawdust)}>
        if player.tune is none { "Give a concert" } else { "End the concert" }
      </button>
    } else {
      <button disabled={workshop.suggested_cut is none} on.click={scraper.toggle_apprentice()}>
        if workshop.carver == :apprentice {
          "Stop the apprentice"
        } else {
          "Let the apprentice carve"
        }
      </button>
    }
  </div>
}
