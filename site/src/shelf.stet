// The browser's storage, with a key for each bar and one for the pitch. saving.stet decides when
// they're read and written.
// There's no lock on this storage, so if the set had one key, a tab could overwrite another tab's
// bar with a stale copy.
import json { Json }
import storage
import ./notes { Note, Pitch }
import ./saves { SavedBar }
import ./wood { Profile }

pub const key_prefix = "marimba/"
const pitch_key: Text = "{key_prefix}pitch"

fn key_of(bar: Note) -> Text { "{key_prefix}{bar.label}" }

// What a key held when this tab last read or wrote it. The value is none if the text is missing or
// can't be read.
data Seen<T> { text: Text?, value: T? }

fn read_key<T: Owned>(key: Str, decode: fn(Str) -> T?) -> Seen<T> {
  text = Storage.get(:unsent, key) else return Seen { text: none, value: none }
  Seen { value: decode(text), text }
}

// This compares the texts, so that a long history isn't decoded again for every shaving.
fn Seen.is_current<T>(self, key: Str) -> Bool { Storage.get(:unsent, key) == @text }

var seen_bars = Note.all.map(bar => read_key(key_of(bar), saves.decode))
var seen_pitch = read_key(pitch_key, saves.decode_pitch)

// Earlier versions of the page saved the whole set under one key, which is now just read once.
data SavedSet { bars: Map<Text, Profile> = Map() }
SavedSet is Json

live earlier_slot = storage.slot("marimba", SavedSet {})
var earlier_set = @earlier_slot.value

// What the page would open with, going by what this tab last saw.
pub fn saved_bar(bar: Note) -> SavedBar {
  @seen_bars[Int(bar)].value else SavedBar(@earlier_set.bars.get(bar.label) else bar.blank())
}

pub fn saved_pitch() -> Pitch { @seen_pitch.value else :a440 }

// A save that this tab hadn't seen, and the wood of the one that it replaced.
pub data NewSave { saved: SavedBar, replaced_wood: Profile? }

// These two give a save just once, and only if it can be read.
pub fn take_new_save(bar: Note) -> NewSave? {
  if @seen_bars[Int(bar)].is_current(key_of(bar)) { return none }
  earlier = replace(edit @seen_bars[Int(bar)], read_key(key_of(bar), saves.decode))
  NewSave { saved: try @seen_bars[Int(bar)].value, replaced_wood: earlier.value?.profile }
}

pub fn take_new_pitch() -> Pitch? {
  if @seen_pitch.is_current(pitch_key) { return none }
  @seen_pitch = read_key(pitch_key, saves.decode_pitch)
  @seen_pitch.value
}

// Returns false if the browser refuses it.
pub fn write_bar(bar: Note, saved: SavedBar) -> Bool {
  if saved == saved_bar(bar) { return true }
  text = saves.encode(saved)
  if not Storage.set(:unsent, key_of(bar), text) { return false }
  @seen_bars[Int(bar)] = Seen { text, value: saved }
  true
}

pub fn write_pitch(pitch: Pitch) {
  // It can't overwrite any wood.
  claim before Storage.set(_, key, _) { key == "marimba/pitch" }

  text = saves.encode_pitch(pitch)
  if Storage.set(:unsent, pitch_key, text) { @seen_pitch = Seen { text, value: pitch } }
}
