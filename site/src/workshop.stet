// The state of the eight bars, and which of them is on the bench.
import ./carving { Carving }
import ./notes { Note }
import ./tuning { Offsets }
import ./wood { Profile }

var carvings: List<Carving> = Note.all.map(bar => Carving(bar.blank()))

// The bar on the bench.
pub var note = Note.c4
pub live profile = profile_of(@note)
pub live offsets = offsets_of(@note)

live all_offsets = Note.all.map(bar => tuning.offsets(bar, profile_of(bar)))
pub live tuned_count = @all_offsets.count(found => found.is_in_tune())

pub fn profile_of(bar: Note) -> Profile { @carvings[Int(bar)].profile }
pub fn offsets_of(bar: Note) -> Offsets { @all_offsets[Int(bar)] }

pub fn put_on_bench(bar: Note) { @note = bar }
