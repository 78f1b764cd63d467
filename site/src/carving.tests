import ./helpers { even_bar }

test "undo walks back through every stroke, and redo walks forward" (strokes: List<List<Section>>) {
  var bar = Carving(even_bar(33))
  var seen: List<Profile> = [bar.profile]
  for stroke in strokes {
    for center in stroke { _ = bar.shave(center) }
    bar.end_stroke()
    if seen.last() != bar.profile { seen.push(bar.profile) }
  }

  for profile in reverse seen[..seen.size - 1] {
    bar.undo()
    expect bar.profile == profile
  }

  expect not bar.can_undo()

  for profile in seen[1..] {
    bar.redo()
    expect bar.profile == profile
  }

  expect not bar.can_redo()
}

test "a stroke that goes on after an undo can be undone too" {
  var bar = Carving(even_bar(90))
  _ = bar.shave(3)
  bar.undo()
  _ = bar.shave(20)
  expect not bar.can_redo()
  bar.undo()
  expect bar.profile == even_bar(90)
}

test "starting over with the same wood adds nothing to undo" {
  var bar = Carving(even_bar(90))
  bar.start_over(even_bar(90))
  expect not bar.can_undo()
}
