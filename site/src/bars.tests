import ./helpers { dug, even_bar, shaved_at }

fn even_set() -> Bars { Bars(Note.all.map(_ => SavedBar(even_bar(90))), :a440) }

test "a stroke that's left for another bar doesn't join the next one" {
  var set = even_set()
  set.begin_stroke(:hand)
  expect set.shave(3) and set.shave(5)
  set.put_on_bench(:d4)
  expect not set.shave(7)
  set.put_on_bench(:c4)
  set.begin_stroke(:apprentice)
  expect set.shave(20)
  set.undo()
  expect set.bench().profile == shaved_at(even_bar(90), [3, 5])
}

test "another tab's wood ends a stroke only if it's new wood for that bar" {
  var set = even_set()
  set.begin_stroke(:hand)
  expect set.adopt(:d4, SavedBar(even_bar(50)))
  expect not set.adopt(:c4, SavedBar(even_bar(90)))
  expect set.shave(3)
  expect set.adopt(:c4, SavedBar(even_bar(60)))
  expect not set.shave(3)
  set.undo()
  expect set.of(:c4).profile == even_bar(60) and set.of(:d4).profile == even_bar(50)
}

test "a long history isn't cut short by another tab's save of the same steps" {
  var set = even_set()
  for i in 0..305 { set.start_over(even_bar(50 + i % 7)) }
  expect not set.adopt(:c4, saves.of(set.bench()))
  expect set.bench().past.size == 305
}

test "a course that comes after the search has moved on, or been called off, changes nothing" {
  var set = Bars(Note.all.map(_ => SavedBar(dug(60))), :a440)
  set.begin_stroke(:hand)
  for _ in 0..3 { expect set.shave(14) }
  set.begin_search(course.of(Note.c4.at(:a440), dug(63)))
  expect set.search == Search.looking(1) and set.wood_to_try() == dug(62)
  set.go_on_searching(course.of(Note.c4.at(:a440), dug(61)))
  set.go_on_searching(course.of(Note.d4.at(:a440), dug(62)))
  expect set.search == Search.looking(1)
  set.go_on_searching(course.of(Note.c4.at(:a440), dug(62)))
  set.end_stroke_and_search()
  set.go_on_searching(course.of(Note.c4.at(:a440), dug(61)))
  expect set.search is none and set.bench().profile == dug(63)
}

test "a course is no reason to go back at another pitch" {
  var set = Bars(Note.all.map(_ => SavedBar(dug(61))), :a440)
  set.begin_stroke(:hand)
  expect set.shave(14)
  set.choose_pitch(:a442)
  set.begin_search(course.of(Note.c4.at(:a440), dug(62)))
  expect set.search is none
  set.begin_search(course.of(Note.c4.at(:a442), dug(62)))
  set.go_on_searching(course.of(Note.c4.at(:a440), dug(61)))
  expect set.search == Search.looking(1) and set.bench().profile == dug(62)
}
