import ./attempt { won }

test "a win earns a star, and so do dry paws and keeping to par" {
  expect stars_for(won(8, 0), :first_thaw) == 3
  expect stars_for(won(9, 0), :first_thaw) == 2
  expect stars_for(won(8, 1), :first_thaw) == 2
  expect stars_for(won(9, 1), :first_thaw) == 1
  expect stars_for(Attempt(Level.first_thaw.start()), :first_thaw) == 0
}

test "taking leaps back costs the star for dry paws, and they don't count against par" {
  attempt = won(8, 0, taken_back: 5)
  expect Feat.all.filter(feat => has_achieved(attempt, :first_thaw, feat))
    == [:all_home, :within_par]
  expect stars_for(won(8, 1, taken_back: 1), :first_thaw) == 2
}

test "the suggestion moves on as rivers are won, and a worse game takes no star away" {
  var records = Records {}
  expect records.suggested_level() == :first_thaw
  records.add(:first_thaw, 3)
  records.add(:first_thaw, 1)
  expect records.best(:first_thaw) == 3 and records.suggested_level() == :alder_bend

  for level in Level.all {
    records.add(level, if level == :otter_race { 2 } else { 3 })
  }

  expect records.suggested_level() == :otter_race
}
