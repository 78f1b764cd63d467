// Compares the page with a plain model of README.md's rules, over shuffled visits. The claims on
// Bars can't say whether a gesture calls the right method, or whether what's drawn and saved is the
// result.
import json
import random
import test_tabs { BrowserTab }
import ./advice
import ./helpers { even_bar, shaved_at }
import ./notes { Note, Pitch }
import ./speaker { Speaker }
import ./visitor {
  SilentSpeaker, chosen_pitch, drawn_profile, open_page, point_under, saved_text, store_pitch,
  store_text, stored_bar,
}
import ./wood { Profile, Section }

with test_tabs, Speaker = SilentSpeaker {}

// With so few places and just two bars, steps often meet.
table Spot | section: Section {
  left     | 10
  center   | 14
  right    | 17
}

type Step =
  | click(Spot)
  | drag_to(Spot)
  | release
  | take_suggestion
  | undo
  | redo
  | put_back
  | fresh_bar
  | other_bar
  | cut_in_other_tab(is_same_bar: Bool)
  | choose(Pitch)
  | choose_in_other_tab(Pitch)
  | reload

// The wood that Undo or Redo leads to, and the shavings in between, unless it's a swap.
data ModelStep { wood: Profile, cuts: List<Section>? }

data ModelBar { wood: Profile, earlier: List<ModelStep> = [], later: List<ModelStep> = [] }

// No visit here is long enough for a save to leave out a step.
fn ModelBar.saved(self) -> Text {
  if @earlier.is_empty() and @later.is_empty() { return saved_text(@wood) }
  json.fill(
    `{"profile": ?, "history": {"past": ?, "undone": ?, "past_cuts": ?, "undone_cuts": ?}}`,
    @wood,
    @earlier.map(step => step.wood),
    @later.map(step => step.wood),
    @earlier.map(step => step.cuts),
    @later.map(step => step.cuts),
  )
}

// Returns whether the wood changed.
fn ModelBar.cut(edit self, section: Section, is_new_step: Bool = true) -> Bool {
  next = wood.shaved(@wood, section)
  if next == @wood { return false }
  if is_new_step { @earlier.push(ModelStep { wood: @wood, cuts: [] }) }
  if edit @earlier[@earlier.size - 1].cuts is some(cuts) { cuts.push(section) }
  @later.clear()
  @wood = next
  true
}

fn ModelBar.undo(edit self) {
  step = @earlier.pop() else return
  @later.push(ModelStep { wood: replace(edit @wood, step.wood), cuts: step.cuts })
}

fn ModelBar.redo(edit self) {
  step = @later.pop() else return
  @earlier.push(ModelStep { wood: replace(edit @wood, step.wood), cuts: step.cuts })
}

fn ModelBar.put_back(edit self) {
  edit step = @earlier[@earlier.size - 1]
  if edit step.cuts is some(cuts) and cuts.size > 1 {
    last = cuts.remove(cuts.size - 1)
    @later.push(ModelStep { wood: replace(edit @wood, shaved_at(step.wood, cuts)), cuts: [last] })
  } else {
    @undo()
  }
}

data Model {
  bars: List<ModelBar>,
  bench: Int = 0,
  pitch: Pitch = :a440,
  is_pointer_down: Bool = false,
  // Where the drag last cut, until something ends it.
  last_cut: Section? = none,
  has_drag_cut: Bool = false,
}

fn Model.cut(edit self, section: Section) {
  if @bars[@bench].cut(section, is_new_step: not @has_drag_cut) { @has_drag_cut = true }
  @last_cut = section
}

fn Model.drag_to(edit self, tab: BrowserTab, section: Section) {
  point_under(tab, section)
  if not @is_pointer_down {
    tab.pointer_down()
    @is_pointer_down = true
    @has_drag_cut = false
    @cut(section)
  }

  while @last_cut is some(last) and (section - last).abs() >= 2 {
    @cut(if section > last { last + 2 } else { last - 2 })
  }
}

fn Model.release(edit self, tab: BrowserTab) {
  if @is_pointer_down { tab.pointer_up() }
  @is_pointer_down = false
  @last_cut = none
}

fn Model.choose(edit self, pitch: Pitch) {
  if pitch != @pitch { @last_cut = none }
  @pitch = pitch
}

fn Model.can_put_back(self) -> Bool {
  @bars[@bench].wood != Note.all[@bench].blank() and not @bars[@bench].earlier.is_empty()
}

// Takes the step on the page and in the model. Most steps may come in the middle of a drag.
fn Model.follow(edit self, tab: BrowserTab, step: Step) {
  note = Note.all[@bench]
  match step {
    :click(spot) => {
      @release(tab)
      @drag_to(tab, spot.section)
      @release(tab)
    }
    :drag_to(spot) => @drag_to(tab, spot.section)
    :release => @release(tab)
    :take_suggestion => {
      tab.press("c")
      cut = advice.suggested_cut(note.at(@pitch), @bars[@bench].wood) else return
      expect @bars[@bench].cut(cut)
      @last_cut = none
    }
    :undo => {
      tab.press("ctrl+z")
      @bars[@bench].undo()
      @last_cut = none
    }
    :redo => {
      tab.press("ctrl+shift+z")
      @bars[@bench].redo()
      @last_cut = none
    }
    :put_back => {
      tab.press("z")
      if not @can_put_back() { return }
      @bars[@bench].put_back()
      @last_cut = none
    }
    :fresh_bar => if @bars[@bench].wood != note.blank() {
      swap = ModelStep { wood: @bars[@bench].wood, cuts: none }
      @bars[@bench] = ModelBar { wood: note.blank(), earlier: @bars[@bench].earlier + [swap] }
      tab.press_in("Fresh bar", "enter")
      @last_cut = none
    }
    :other_bar => {
      tab.press(if @bench == 0 { "n" } else { "b" })
      @bench = 1 - @bench
      @last_cut = none
    }
    :cut_in_other_tab(is_same_bar) => {
      which = if is_same_bar { @bench } else { 1 - @bench }
      if not @bars[which].cut(2) { return }
      if is_same_bar { @last_cut = none }
      store_text(tab, Note.all[which], @bars[which].saved())
    }
    :choose(pitch) => {
      tab.press_in("{pitch.hertz} Hz", "enter")
      @choose(pitch)
    }
    :choose_in_other_tab(pitch) => {
      store_pitch(tab, "{pitch.hertz}")
      @choose(pitch)
    }
    :reload => {
      tab.reload()
      @release(tab)
      @bench = 0
    }
  }
}

const interruptions: List<Step> = [
  :release,
  :take_suggestion,
  :undo,
  :redo,
  :put_back,
  :fresh_bar,
  :other_bar,
  :cut_in_other_tab(true),
  :cut_in_other_tab(false),
  :choose(:a440),
  :choose(:a442),
  :choose_in_other_tab(:a443),
  :reload,
]

// A visit takes seconds in Chromium, and a test with parameters would make 200 of them. To search
// for longer, add seeds.
test "the page's wood, history and saves agree with a plain model" {
  set_time_limit(120s)
  var dice = random.new(each(1..=6))
  var deck = interruptions + [:undo, :undo, :redo, :put_back]
  for spot in Spot.all {
    deck += [:click(spot), :drag_to(spot), :drag_to(spot), :drag_to(spot)]
  }

  dice.shuffle(edit deck)
  compare_visit(deck)
}

test "the page and the model agree whatever comes in the middle of a drag" {
  set_time_limit(120s)
  interruption = each(interruptions)
  compare_visit([:other_bar, :drag_to(:left), interruption, :drag_to(:right), :click(:center)])
}

fn compare_visit(steps: [Step]) {
  // The first bar is two shavings from the minimum, so that some cuts are refused.
  var model = Model { bars: [ModelBar { wood: even_bar(32) }, ModelBar { wood: even_bar(70) }] }
  tab = open_page(woods: model.bars.map(bar => bar.wood))
  for step in steps { take_and_compare(edit model, tab, step) }

  // Undoing everything shows just where each stroke began.
  for _ in 0..2 {
    while tab.is_enabled("Undo") { take_and_compare(edit model, tab, :undo) }
    take_and_compare(edit model, tab, :other_bar)
  }
}

fn take_and_compare(edit model: Model, tab: BrowserTab, step: Step) {
  model.follow(tab, step)
  bar = model.bars[model.bench]
  expect drawn_profile(tab) == bar.wood and chosen_pitch(tab) == "{model.pitch.hertz} Hz"
  expect tab.is_disabled("Undo") == bar.earlier.is_empty()
  expect tab.is_disabled("Redo") == bar.later.is_empty()
  expect tab.is_enabled("Put back a shaving") == model.can_put_back()
  for i, kept in model.bars { expect stored_bar(tab, Note.all[i]) == kept.saved() }
}
