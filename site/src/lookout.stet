// Works out each bar's course on another core, so that nothing on the page waits for it.
import worker
import ./course { Course, Outlook }
import ./notes { Goal, Note }
import ./wood { Profile }
import ./workers { Errand }
import ./workshop

// The latest course that was found for each bar. It only answers for the wood along it, and at its
// own pitch.
var courses: List<Course?> = List.filled(Note.all.size, none)

// It's none until it has been worked out for the wood and the goal that the bar has now.
pub fn outlook_of(bar: Note) -> Outlook? {
  @courses[Int(bar)]?.outlook(workshop.goal_of(bar), workshop.profile_of(bar))
}

// The bar on the bench.
pub live outlook = outlook_of(workshop.note)
pub live is_off_course = @outlook is some(:off_course(_))

// The others are only needed for their marks, and every uncarved bar is on course.
live next_unknown = if @outlook is none {
  some(workshop.note)
} else {
  Note.all.first_where(bar => outlook_of(bar) is none and workshop.profile_of(bar) != bar.blank())
}

// One shaving is often followed by another.
const pause_after_shaving = 200ms

// A change of wood doesn't restart this, or it would never catch up with the apprentice.
task look_ahead {
  run while @next_unknown is not none

  loop {
    await sleep(pause_after_shaving)
    bar = @next_unknown else return
    (goal, profile) = (workshop.goal_of(bar), workshop.profile_of(bar))
    keep(bar, await work_out(:outlook, goal, profile, @courses[Int(bar)]))
  }
}

pub fn toggle_search() {
  if workshop.is_searching {
    workshop.end_stroke_and_search()
  } else if @courses[Int(workshop.note)] is some(known) {
    workshop.begin_search(known)
  }
}

task look_back {
  run while workshop.is_searching

  // The cuts from one wood often join the course of the wood that came after it.
  var latest = @courses[Int(workshop.note)]
  while workshop.wood_to_try() is some(profile) {
    goal = workshop.goal
    found = await work_out(:search, goal, profile, latest)
    workshop.go_on_searching(found)
    keep(goal.note, found)
    latest = found
  }
}

fn work_out(errand: Errand, goal: Goal, take profile: Profile, take known: Course?) -> Course {
  loop {
    await workers.wait_for_worker(errand)
    if await worker.run(() => course.of(goal, profile, known: known)) is some(found) {
      return found
    }
  }
}

// A course that the bar has left in the meantime mustn't replace one that it has gone back to.
fn keep(bar: Note, take found: Course) {
  if found.outlook(workshop.goal_of(bar), workshop.profile_of(bar)) is not none {
    @courses[Int(bar)] = found
  }
}
