// The wood that's saved in the browser. The history isn't kept.
// Each bar has a key of its own. There's no lock on this storage, so a tab that saved the whole set
// could overwrite another tab's bar with a stale copy.
import json { Json }
import storage
import ./notes { Note }
import ./wood { Profile }

pub const key_prefix = "marimba/"

data SavedBar { profile: Profile }
SavedBar is Json { is_saved = true }

// Earlier versions of the page saved the whole set under one key, which is now just read once.
data SavedSet { bars: Map<Text, Profile> = Map() }
SavedSet is Json

live earlier_slot = storage.slot("marimba", SavedSet {})
var earlier_set = @earlier_slot.value

// What each bar's key held when this tab last read or wrote it.
var last_seen = Note.all.map(bar => read_bar(bar))

// Whether the latest save left some wood unsaved.
pub var has_failed = false

pub fn profile_of(bar: Note) -> Profile {
  @last_seen[Int(bar)] else @earlier_set.bars.get(bar.label) else bar.blank()
}

// The wood that has been saved for a bar since this tab last looked. A save that has gone or can't
// be read isn't news, since the tab's own wood is then the only copy.
pub fn take_news(bar: Note) -> Profile? {
  found = read_bar(bar)
  if found == @last_seen[Int(bar)] { return none }
  @last_seen[Int(bar)] = found
  found
}

// Saves each bar whose wood isn't saved yet, including any that an earlier call couldn't save.
pub fn save(wood_of: fn(Note) -> Profile) {
  // In any other area, a browser that crashes can lose a minute of saves.
  claim before Storage.set(area, _, _) { area == :unsent }

  @has_failed = false
  for bar in Note.all {
    profile = wood_of(bar)
    if profile == profile_of(bar) { continue }
    if Storage.set(:unsent, key_of(bar), json.encode(SavedBar { profile })) {
      @last_seen[Int(bar)] = profile
    } else {
      @has_failed = true
    }
  }
}

fn key_of(bar: Note) -> Text { "{key_prefix}{bar.label}" }

fn read_bar(bar: Note) -> Profile? {
  json.try_decode<SavedBar>(try Storage.get(:unsent, key_of(bar)))?.profile
}
