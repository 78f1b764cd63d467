import ./helpers { even_bar, shaved_at }

// Undo leads back through a stroke and a step with no shavings, and Redo through another stroke.
const sample = SavedBar {
  profile: shaved_at(even_bar(70), [14, 16, 14]),
  history: History {
    past: [Step { wood: even_bar(80) }, Step { wood: even_bar(70), cuts: [14, 16, 14] }],
    undone: [Step { wood: shaved_at(even_bar(70), [14, 16, 14, 1]), cuts: [1] }],
  },
}

const wood_alone = SavedBar { profile: sample.profile }

test "a save holds the nearest 300 steps each way" {
  (undos, redos) = each((0, 0), (299, 301), (300, 300), (301, 299), (450, 0), (0, 450))
  woods: List<Profile> =
    List.filled_by(undos + redos + 1, i => { [30 + i / 50, 30 + i % 50] + List.filled(27, 90) })
  var bar = Carving(woods[0])
  for next in woods[1..] { bar.start_over(next) }
  for _ in 0..redos { bar.undo() }

  opened = decode(encode(of(bar)))?.opened() else panic("the save can't be read")
  expect opened.profile == woods[undos]
  expect opened.past.map(step => step.wood) == woods[undos - min(undos, 300)..undos]
  expect opened.undone.map(step => step.wood).reversed()
    == woods[undos + 1..undos + 1 + min(redos, 300)]
}

test "a save from before histories were kept has its wood and no history" {
  expect decode("\{\"profile\":{json.encode(sample.profile)}}") == wood_alone
}

test "a stroke's shavings are read back" { expect decode(encode(sample)) == sample }

test "a save from before shavings were kept has its history, with each stroke whole" {
  (first, second) = (even_bar(80), even_bar(70))
  text = json.fill(
    `{"profile": ?, "history": {"past": [?], "undone": [?]}}`,
    second,
    first,
    even_bar(60),
  )
  steps = History { past: [Step { wood: first }], undone: [Step { wood: even_bar(60) }] }
  expect decode(text) == SavedBar { profile: second, history: steps }
}

test "shavings that don't add up to their stroke lose the whole history, and leave the wood" {
  (good, bad) = each(
    ("[14,16,14]", each("[14,16]", "[14,16,14,14]", "[14,16,15]", "[14,16,29]", "[]")),
    ("[[1]]", each("[[2]]", "[[1,1]]", "[[]]", "[]", "[null,[1]]", "null")),
    ("[null,", each("[", "[null,null,", "[[14],")),
  )
  expect decode(encode(sample).replace(good, bad)) == wood_alone
}

test "a cut that would have been refused isn't one of a stroke's shavings" {
  var bar = Carving(even_bar(31))
  expect bar.shave(14)
  expect decode(encode(of(bar)).replace("[[14]]", "[[14,14]]")) == SavedBar { profile: bar.profile }
}

test "one bad step loses the whole history, and leaves the wood" {
  (before, step) = each(("[[", "80"), ("],[", "70"), ("[[", "69"))
  bad = each("29,", "101,", "50.5,", "null,", "\"50\",", "", "50,50,", "x,", "]")
  expect decode(encode(sample).replace("{before}{step},", "{before}{bad}")) == wood_alone
}

test "a history that's cut short or spoiled at any place leaves the wood" {
  text = encode(sample)
  for at in text.cut(']').0.size + 1..text.size {
    expect decode(text[..at]) == wood_alone
    expect decode("{text[..at]}?{text[at + 1..]}") == wood_alone
  }
}

test "the wood is read whatever stands in its history's place" (junk: Text) {
  head = encode(sample).cut_text("\{\"past\"").0
  expect decode("{head}{junk}}")?.profile == sample.profile
}

test "a good history doesn't stand in for bad wood" {
  bad = each("29,", "101,", "50.5,", "", "50,50,", "]")
  expect decode(encode(sample).replace(":[70,", ":[{bad}")) is none
}
