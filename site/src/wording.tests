fn grade_of(copied: Int, fresh: Int, rotted: Int) -> Text {
  Wording.of(Survey { copied, fresh, rotted }).grade
}

test grade_of {
  970, 30, 0    => "A museum piece"
  969, 31, 0    => "A fine specimen"
  800, 200, 0   => "A fine specimen"
  799, 101, 100 => "Unfinished"
  798, 101, 101 => "Worth keeping"
  500, 0, 500   => "Worth keeping"
  499, 0, 501   => "Mostly lost"
  150, 425, 425 => "Mostly lost"
  149, 0, 851   => "A ghost"
  0, 500, 500   => "A ghost"
  0, 501, 499   => "Unfinished"
}

test "a share above nothing and below 1% is under 1%, and others are rounded down" {
  words = Wording.of(Survey { copied: 9, crisp: 1, rotted: 990, fresh: 1 })
  expect [words.kept, words.finest_detail, words.rotted] == ["under 1%", "under 1%", "99%"]
  expect words.not_yet_stone == "under 1%"

  others = Wording.of(Survey { copied: 10, rotted: 9, fresh: 981 })
  expect [others.kept, others.finest_detail, others.rotted] == ["1%", "0%", "under 1%"]
  expect others.not_yet_stone == "98%"
}

test "a specimen with any hollow left isn't said to have none" {
  hollows = [0, 1, 19_999, 20_000, 359_999].map(hollow => {
    Wording.of(Survey { copied: 80, cavities: 20, hollow }).hollow
  })

  expect hollows == ["0%", "under 1%", "under 1%", "1%", "17%"]
}
