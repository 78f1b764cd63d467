// Works out each bar's course on another core, so that nothing on the page waits for it.
import worker
import ./course { Course, Outlook }
import ./notes { Goal, Note }
import ./wood { Profile }
import ./workshop

// The latest course that was found for each bar. It only answers for the wood along it, and at its
// own pitch.
var courses: List<Course?> = List.filled(Note.all.size, none)

// It's none until it has been worked out for the wood and the goal that the bar has now.
pub fn outlook_of(bar: Note) -> Outlook? {
  @courses[Int(bar)]?.outlook(workshop.goal_of(bar), workshop.profile_of(bar))
}

// The bar on the bench.
pub live outlook = outlook_of(workshop.note)
pub live is_off_course = @outlook is some(:off_course(_))

// The others are only needed for their marks, and every uncarved bar is on course.
live next_unknown = if @outlook is none {
  some(workshop.note)
} else {
  Note.all.first_where(bar => outlook_of(bar) is none and workshop.profile_of(bar) != bar.blank())
}

// Each of the two tasks needs a worker, whose script comes over the network.
pub type Job = ahead | back

var stalled = Set<Job>()

pub fn needs_network(job: Job) -> Bool { @stalled.has(job) }

// A change of wood doesn't restart this, or it would never catch up with the apprentice.
task look_ahead {
  run while @next_unknown is not none

  loop {
    // One shaving is often followed by another.
    await sleep(200ms)
    bar = @next_unknown else return
    (goal, profile) = (workshop.goal_of(bar), workshop.profile_of(bar))
    keep(bar, await work_out(:ahead, goal, profile, @courses[Int(bar)]))
  }
}

pub fn toggle_search() {
  if workshop.is_searching {
    workshop.call_off_search()
  } else if @courses[Int(workshop.note)] is some(known) {
    workshop.begin_search(known)
  }
}

task look_back {
  run while workshop.is_searching

  // The cuts from one wood often join the course of the wood that came after it.
  var latest = @courses[Int(workshop.note)]
  while workshop.wood_to_try() is some(profile) {
    goal = workshop.goal
    found = await work_out(:back, goal, profile, latest)
    workshop.go_on_searching(found)
    keep(goal.note, found)
    latest = found
  }
}

fn work_out(job: Job, goal: Goal, take profile: Profile, take known: Course?) -> Course {
  loop {
    await wait_for_worker(job)
    if await worker.run(() => course.of(goal, profile, known: known)) is some(found) {
      return found
    }
  }
}

// A request that hangs looks just like a long course, so a worker is first asked for something that
// takes no time. It's then free for the real job.
fn wait_for_worker(job: Job) {
  on_exit(() => _ = @stalled.swap_remove(job))
  while not await race(() => await worker.run(() => true) else false, () => await give_up(job)) {
    @stalled.add(job)
    await sleep(2s)
  }
}

// The job counts as stalled long before it asks again. A slow network may yet answer, and Chromium
// holds a second request behind the first for 20 seconds.
fn give_up(job: Job) -> Bool {
  await sleep(1.5s)
  @stalled.add(job)
  await sleep(25s)
  false
}

// A course that the bar has left in the meantime mustn't replace one that it has gone back to.
fn keep(bar: Note, take found: Course) {
  if found.outlook(workshop.goal_of(bar), workshop.profile_of(bar)) is not none {
    @courses[Int(bar)] = found
  }
}
