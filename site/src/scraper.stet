// The scraper: where it is, and the gestures that carve with it.
import ./mallet
import ./player
import ./speaker { Speaker }
import ./wood { Section }
import ./workshop

// A drag takes a shaving each time that it has gone this many sections.
const stride = 2
const most_curls = 14
const cuts_between_taps = 8

pub var place: Section = wood.middle

// The pointer that's carving, and where it last cut.
type Grip { pointer: Int, last_cut: Section, has_dragged: Bool = false }

var grip: Grip? = none

// The latest shavings, which fall from the bar.
pub data Curl { key id: Int, section: Section, thickness: Int }

pub var curls: List<Curl> = []

// Undo and a change of bars or pitch all end the stroke, even though the pointer may still be down.
pub live is_held = @grip is not none and workshop.carver == :hand

pub fn move_to(section: Int) { @place = section.clamp(0, wood.section_count - 1) }

pub fn press(pointer: Int, section: Section) {
  workshop.begin_stroke(:hand)
  @grip = Grip { pointer, last_cut: section }
  cut(section)
}

pub fn drag(pointer: Int, section: Section) {
  while @is_held and @grip is some(held) and held.pointer == pointer {
    gap = section - held.last_cut
    if gap.abs() < stride { return }
    next = held.last_cut + gap.clamp(-stride, stride)
    @grip = Grip { pointer, last_cut: next, has_dragged: true }
    cut(next)
  }
}

pub fn release(pointer: Int) {
  if @grip?.pointer == pointer { let_go() }
}

fn let_go() {
  if @is_held { finish_stroke() }
  @grip = none
}

// A scraper that's pressed and held still goes on digging. One that pauses in a drag doesn't, so
// that there's time to read the gauges.
task dig {
  run while @is_held and @grip?.has_dragged == false

  await sleep(400ms)
  while @is_held {
    cut(@place)
    await sleep(110ms)
  }
}

// A button that's let go in another window may never be reported.
task let_go_on_leaving {
  loop {
    await Window.wait_for(["blur"])
    let_go()
  }
}

pub fn take_suggested_cut() {
  if workshop.suggested_cut is some(section) { cut_once(section) }
}

pub fn cut_once(section: Section) {
  workshop.begin_stroke(:hand)
  cut(section)
  if workshop.carver is not none { finish_stroke() }
}

pub fn toggle_apprentice() {
  if workshop.carver == :apprentice { finish_stroke() } else { run_apprentice() }
}

// The apprentice takes one suggested cut after another, all as one stroke.
action run_apprentice() {
  restart if running

  workshop.begin_stroke(:apprentice)
  var cuts = 0
  while workshop.suggested_cut is some(section) {
    if cuts % cuts_between_taps == 0 { tap() }
    cut(section)
    cuts += 1
    await sleep(90ms)
    if workshop.carver != :apprentice { return }
  }

  finish_stroke()
}

// The stroke ends by itself when the bar comes into tune, since the next shaving might spoil it.
fn cut(section: Section) {
  @place = section
  if not workshop.shave(section) { return }
  Speaker.scrape()
  drop_curl(section)
  if workshop.offsets.is_in_tune() { finish_stroke() }
}

fn drop_curl(section: Section) {
  id = (@curls.last()?.id else 0) + 1
  @curls.push(Curl { id, section, thickness: workshop.profile[section] })
  @curls.retain(curl => curl.id > id - most_curls)
}

fn finish_stroke() {
  workshop.end_stroke()
  tap()
}

// A maker taps the bar to hear what a stroke did, unless that would break into a tune.
fn tap() {
  if player.tune is none { mallet.strike(workshop.note) }
}
