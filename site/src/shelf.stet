// The bars that are saved in the browser, each with its history, and their pitch.
// Each bar has a key of its own. There's no lock on this storage, so a tab that saved the whole set
// could overwrite another tab's bar with a stale copy.
import json { Json }
import storage
import ./notes { Note, Pitch }
import ./saves { SavedBar }
import ./wood { Profile }

pub const key_prefix = "marimba/"
const pitch_key: Text = "{key_prefix}pitch"

// Earlier versions of the page saved the whole set under one key, which is now just read once.
data SavedSet { bars: Map<Text, Profile> = Map() }
SavedSet is Json

live earlier_slot = storage.slot("marimba", SavedSet {})
var earlier_set = @earlier_slot.value

// What a bar's key held when this tab last read or wrote it. The text is kept so that a long
// history isn't decoded again for every shaving.
data Seen { text: Text?, saved: SavedBar? }

var last_seen = Note.all.map(bar => seen_in(stored_text(bar)))

// Whether the latest save left some wood unsaved.
pub var has_failed = false

// After a crash, the page opens on older saves, and Stet puts the newer ones back a moment later.
// It leaves out any that has been written meanwhile, so nothing is saved until this is false.
pub var is_recovering = true

const longest_recovery = 10s

// Stet doesn't say when there's nothing to put back, but it answers for a file only once it has
// looked. test/crash_early_changes.mjs fails if that changes.
pub fn wait_for_recovery() {
  await race(() => { _ = await Storage.get_file(key_prefix) }, () => await sleep(longest_recovery))
}

pub fn end_recovery() { @is_recovering = false }

pub fn saved_bar(bar: Note) -> SavedBar {
  @last_seen[Int(bar)].saved else SavedBar(@earlier_set.bars.get(bar.label) else bar.blank())
}

// What has been saved for a bar since this tab last looked. A save that has gone or can't be read
// isn't news, since the tab's own wood is then the only copy.
pub fn take_news(bar: Note, own_wood: Profile) -> SavedBar? {
  text = stored_text(bar)
  if text == @last_seen[Int(bar)].text { return none }
  earlier = replace(edit @last_seen[Int(bar)], seen_in(text))
  found = try @last_seen[Int(bar)].saved

  // An early change may have been made on top of a history that's out of date, and so gives way.
  if @is_recovering { return found }

  // Wood that couldn't be saved doesn't give way to older wood whose history alone has changed.
  if found.profile == earlier.saved?.profile and found.profile != own_wood { return none }
  found
}

// Saves each bar that isn't saved yet, including any wood or history that an earlier call couldn't
// save.
pub fn save(latest_of: fn(Note) -> SavedBar) {
  // In any other area, a browser that crashes can lose a minute of saves.
  claim before Storage.set(area, _, _) { area == :unsent }
  claim if old @is_recovering { Storage.set never called }

  if @is_recovering { return }
  @has_failed = false
  for bar in Note.all {
    latest = latest_of(bar)
    if store(bar, latest) or store(bar, latest.wood_alone()) { continue }
    if saved_bar(bar).profile != latest.profile { @has_failed = true }
  }
}

// Returns false if the browser refuses it.
fn store(bar: Note, saved: SavedBar) -> Bool {
  if saved == saved_bar(bar) { return true }
  text = saves.encode(saved)
  if not Storage.set(:unsent, key_of(bar), text) { return false }
  @last_seen[Int(bar)] = Seen { text, saved }
  true
}

fn key_of(bar: Note) -> Text { "{key_prefix}{bar.label}" }
fn stored_text(bar: Note) -> Text? { Storage.get(:unsent, key_of(bar)) }

fn seen_in(text: Text?) -> Seen {
  Seen { text, saved: if text is some(found) { saves.decode(found) } else { none } }
}

// What the pitch's key held when this tab last read or wrote it.
var pitch_text = Storage.get(:unsent, pitch_key)

pub fn saved_pitch() -> Pitch? { saves.decode_pitch(try @pitch_text) }

// The pitch that has been saved since this tab last looked. An older one isn't news, so a choice
// that couldn't be saved doesn't give way to it.
pub fn take_new_pitch() -> Pitch? {
  text = Storage.get(:unsent, pitch_key)
  if text == @pitch_text { return none }
  @pitch_text = text
  saved_pitch()
}

pub fn save_pitch(pitch: Pitch) {
  // It outlasts a crash as the wood does, and can't overwrite any.
  claim before Storage.set(area, key, _) { area == :unsent and key == "marimba/pitch" }
  claim if old @is_recovering { Storage.set never called }

  if @is_recovering { return }
  text = saves.encode_pitch(pitch)
  if Storage.set(:unsent, pitch_key, text) { @pitch_text = text }
}
