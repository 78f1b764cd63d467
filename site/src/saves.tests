import ./helpers { even_bar }

const sample = SavedBar {
  profile: even_bar(60),
  history: History { past: [even_bar(80), even_bar(70)], undone: [even_bar(50)] },
}

const wood_alone = SavedBar { profile: even_bar(60) }

test "a save holds the nearest 300 steps each way" {
  (undos, redos) = each((0, 0), (299, 301), (300, 300), (301, 299), (450, 0), (0, 450))
  woods: List<Profile> =
    List.filled_by(undos + redos + 1, i => { [30 + i / 50, 30 + i % 50] + List.filled(27, 90) })
  var bar = Carving(woods[0])
  for next in woods[1..] { bar.start_over(next) }
  for _ in 0..redos { bar.undo() }

  opened = decode(json.encode(of(bar)))?.opened() else panic("the save can't be read")
  expect opened.profile == woods[undos]
  expect opened.past == woods[undos - min(undos, 300)..undos]
  expect opened.undone.reversed() == woods[undos + 1..undos + 1 + min(redos, 300)]
}

test "a save from before histories were kept has its wood and no history" {
  expect decode("\{\"profile\":{json.encode(List.filled(29, 60))}}") == wood_alone
}

test "one bad step loses the whole history, and leaves the wood" {
  step = each("80", "70", "50")
  bad = each("29,", "101,", "50.5,", "null,", "\"50\",", "", "50,50,", "x,", "]")
  expect decode(json.encode(sample).replace("[{step},", "[{bad}")) == wood_alone
}

test "a history that's cut short or spoiled at any place leaves the wood" {
  text = json.encode(sample)
  for at in text.cut(']').0.size + 1..text.size {
    expect decode(text[..at]) == wood_alone
    expect decode("{text[..at]}?{text[at + 1..]}") == wood_alone
  }
}

test "the wood is read whatever stands in its history's place" (junk: Text) {
  head = json.encode(sample).cut_text("\{\"past\"").0
  expect decode("{head}{junk}}")?.profile == sample.profile
}

test "a good history doesn't stand in for bad wood" {
  bad = each("29,", "101,", "50.5,", "", "50,50,", "]")
  expect decode(json.encode(sample).replace("[60,", "[{bad}")) is none
}
