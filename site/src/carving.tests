import ./helpers { even_bar }

test "undo walks back through every stroke, and redo walks forward" (strokes: List<List<Section>>) {
  var bar = Carving(even_bar(33))
  var seen: List<Profile> = [bar.profile]
  for stroke in strokes {
    for center in stroke { _ = bar.shave(center) }
    bar.end_stroke()
    if seen.last() != bar.profile { seen.push(bar.profile) }
  }

  for profile in reverse seen[..seen.size - 1] {
    bar.undo()
    expect bar.profile == profile
  }

  expect not bar.can_undo()

  for profile in seen[1..] {
    bar.redo()
    expect bar.profile == profile
  }

  expect not bar.can_redo()
}

test "a stroke that goes on after an undo can be undone too" {
  var bar = Carving(even_bar(90))
  _ = bar.shave(3)
  bar.undo()
  _ = bar.shave(20)
  expect not bar.can_redo()
  bar.undo()
  expect bar.profile == even_bar(90)
}

test "starting over with the same wood adds nothing to undo" {
  var bar = Carving(even_bar(90))
  bar.start_over(even_bar(90))
  expect not bar.can_undo()
}

type Move = shave(Section) | lift | swap | undo | redo | put_back(u8)

// The model keeps every wood that the bar has had, and the places among them where a step ends.
test "going back gives wood that the bar had, and splits just the stroke that it stops in" (
  moves: List<Move>,
) {
  var bar = Carving(even_bar(34))
  var woods: List<Profile> = [bar.profile], stops: List<Int> = [0], at = 0, is_in_stroke = false
  for move in moves {
    var next: Profile = woods[at]
    match move {
      :shave(center) => {
        next = wood.shaved(next, center)
        if not bar.shave(center) { continue }
        if is_in_stroke { _ = stops.pop() }
      }
      :lift => bar.end_stroke()
      :swap => {
        next = even_bar(34)
        bar.start_over(next)
      }
      :undo => bar.undo()
      :redo => bar.redo()
      :put_back(count) => bar.put_back(count % 7)
    }

    // In a stroke there's nothing to redo, and so that changes nothing.
    is_in_stroke = move is :shave(_) or (is_in_stroke and move is :redo)
    if next != woods[at] {
      woods = woods[..at + 1] + [next]
      stops = stops.filter(stop => stop <= at) + [at + 1]
    }

    at = match move {
      :undo => stops.last_where(stop => stop < at) else at
      :redo => stops.first_where(stop => stop > at) else at
      :put_back(count) => max(at - Int(count % 7), 0)
      else => if next == woods[at] { at } else { at + 1 }
    }

    if not stops.has(at) { stops = (stops + [at]).sorted() }
    expect bar.profile == woods[at]
    expect bar.past.map(step => step.wood)
        + [bar.profile]
        + bar.undone.map(step => step.wood).reversed()
      == stops.map(stop => woods[stop])
  }
}
