import ./game { won_after }

test "a win earns a star, and so do dry paws and keeping to par" {
  expect stars_for(won_after(8, 0), :first_thaw) == 3
  expect stars_for(won_after(9, 0), :first_thaw) == 2
  expect stars_for(won_after(8, 1), :first_thaw) == 2
  expect stars_for(won_after(9, 1), :first_thaw) == 1
  expect stars_for(Level.first_thaw.start(), :first_thaw) == 0
}

test "the suggestion moves on as rivers are won, and a worse game takes no star away" {
  var records = Records {}
  expect records.suggested_level() == :first_thaw
  records.add(:first_thaw, 3)
  records.add(:first_thaw, 1)
  expect records.best(:first_thaw) == 3 and records.suggested_level() == :alder_bend

  for level in Level.all {
    records.add(level, if level == :otter_race { 2 } else { 3 })
  }

  expect records.suggested_level() == :otter_race
}
