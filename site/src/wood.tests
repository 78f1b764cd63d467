import ./helpers { even_bar, shaved_at }

test "a shaving from flat wood is five sections long" {
  expect shaved(even_bar(90), 14)[10..19] == [90, 90, 89, 89, 89, 89, 89, 90, 90]
}

test "the blade may hang over either end" {
  expect shaved(even_bar(90), 0)[..4] == [89, 89, 89, 90]
  expect shaved(even_bar(90), 28)[25..] == [90, 89, 89, 89]
}

test "digging in one place leaves a hollow with sloping sides" {
  dug = shaved_at(even_bar(90), List.filled(30, middle))
  expect dug[8..21] == [90, 84, 76, 68, 60, 60, 60, 60, 60, 68, 76, 84, 90]
}

test "digging stops at the safe minimum" {
  dug = shaved_at(even_bar(90), List.filled(200, middle))
  expect dug[11..18] == [38, 30, 30, 30, 30, 30, 38]
}

test "a shaving spares the sections beside it that are already at the minimum" {
  dug = shaved(even_bar(31), 14)
  expect shaved(dug, 17)[14..21] == [30, 30, 30, 30, 30, 30, 31]
}
