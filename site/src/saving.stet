// When the page saves, and what gives way to what.
//
// - The bars are saved after each change to the wood or its history, and the pitch as it's chosen.
// - Nothing is saved until the wait for a crash's saves is over. All that changed is saved then.
// - A save that this tab hasn't seen, whether from another tab or back from a crash, replaces what
//   this tab has. Each change looks for those first, so that it can't overwrite one.
// - A save that has gone or can't be read replaces nothing, since this tab has the only copy.
import ./bars { Bars }
import ./notes { Note, Pitch }
import ./saves
import ./shelf { NewSave }
import ./wood { Profile }

// After a crash, the page opens on older saves, and Stet puts the newer ones back a moment later.
// It leaves out any that has been written meanwhile. The page can't tell whether there was a crash,
// so every visit begins with this wait.
pub var is_recovering = true

const longest_recovery = 10s

// Whether the latest save of the bars left some wood unsaved.
pub var has_failed = false

pub fn saved_set() -> Bars {
  Bars(Note.all.map(bar => shelf.saved_bar(bar)), shelf.saved_pitch())
}

// Stet doesn't say when there's nothing to put back, but it answers for a file only once it has
// looked. test/crash_early_changes.mjs fails if that changes.
pub fn wait_for_recovery() {
  await race(
    () => { _ = await Storage.get_file(shelf.key_prefix) },
    () => await sleep(longest_recovery),
  )
}

// Early changes have shown at once, and are saved here unless what came back takes their place.
pub fn end_recovery(edit set: Bars) {
  _ = catch_up(edit set)
  @is_recovering = false
  save(set, :bars)
  if set.pitch != shelf.saved_pitch() { save(set, :pitch) }
}

// Changes the bar on the bench as its latest save has it, even if this tab hadn't shown that yet.
pub fn change<R: Owned>(edit set: Bars, edit_bench: fn(edit Bars) -> R) -> R {
  _ = catch_up(edit set)
  outcome = edit_bench(edit set)
  save(set, :bars)
  outcome
}

// A move through the history would step over work that the person hasn't seen, so if any turns up
// for the bar on the bench, it's only shown.
pub fn change_unless_behind(edit set: Bars, edit_bench: fn(edit Bars)) {
  was_behind = catch_up(edit set)
  if not was_behind { edit_bench(edit set) }
  save(set, :bars)
}

// Another tab's choice is taken in first, or it would be heard afterward and replace this one.
pub fn choose_pitch(edit set: Bars, chosen: Pitch) {
  catch_up_on_pitch(edit set)
  if chosen == set.pitch { return }
  set.choose_pitch(chosen)
  save(set, :pitch)
}

// Takes in the saves that this tab hasn't seen. Returns whether one replaced the bar on the bench.
pub fn catch_up(edit set: Bars) -> Bool {
  catch_up_on_pitch(edit set)
  var was_behind = false
  for bar in Note.all {
    found = shelf.take_new_save(bar) else continue
    if not gives_way(set.of(bar).profile, found) { continue }
    if set.adopt(bar, found.saved) and bar == set.note { was_behind = true }
  }

  was_behind
}

// Only a new save counts, so a choice that couldn't be saved doesn't give way to the one before it.
fn catch_up_on_pitch(edit set: Bars) {
  if shelf.take_new_pitch() is some(found) { set.choose_pitch(found) }
}

fn gives_way(own_wood: Profile, found: NewSave) -> Bool {
  // An early change may have been made on top of a history that's out of date.
  if @is_recovering { return true }

  // Wood that couldn't be saved doesn't give way to older wood whose history alone has changed.
  found.saved.profile != found.replaced_wood or found.saved.profile == own_wood
}

type Part = bars | pitch

// Every write to the storage goes through here.
fn save(set: Bars, part: Part) {
  // In any other area, a browser that crashes can lose a minute of saves.
  claim before Storage.set(area, _, _) { area == :unsent }
  claim if old @is_recovering { Storage.set never called }

  if @is_recovering { return }
  match part {
    :bars => save_bars(set)
    :pitch => shelf.write_pitch(set.pitch)
  }
}

// This goes through all eight, so wood or a history that couldn't be saved is tried again.
fn save_bars(set: Bars) {
  @has_failed = false
  for bar in Note.all {
    latest = saves.of(set.of(bar))
    if shelf.write_bar(bar, latest) or shelf.write_bar(bar, latest.wood_alone()) { continue }
    if shelf.saved_bar(bar).profile != latest.profile { @has_failed = true }
  }
}
