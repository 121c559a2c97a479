import ./samples { day_of }

// Each pet is a kind and what it avoids. They're named P0, P1 and so on.
fn warnings_for(pets: [(Str, Str)]) -> List<Text> {
  var rows = List<Text>()
  for (kind, avoids) in pets { rows.push("P{rows.size},{kind},9:00,10:00,,,,{avoids},") }
  list(day_of(rows.map(row => row[..])))
}

test "a kind that nearly matches is pointed out once, even if another pet does match" {
  expect warnings_for([("cat", "dogs"), ("cat", "dogs"), ("dog", ""), ("Bulldog; exotic", "")])
    == [`"dogs" doesn't match the kind "bulldog". If it should, give that pet both kinds.`]
  expect warnings_for([("cat", "dogs"), ("bulldog; dog", "")]).is_empty()
  expect warnings_for([("cat", "large dogs"), ("large dog", ""), ("small bulldog; exotic", "")])
    .is_empty()
}

test "an entry that only matches the pet itself is pointed out" {
  expect warnings_for([("dog", "dogs"), ("cat", "")])
    == [`P0 avoids "dogs", which is no other pet's name or kind today.`]
  expect warnings_for([("dog", "dogs"), ("dog", "all")]).is_empty()
  expect warnings_for([("dog", "all")]).is_empty()
}

test "an arrival is pointed out just if it's before 06:00" {
  expect list(day_of(["Rex,dog,5:59,7:00,,,,,", "Bo,dog,6:00,7:00,,,,,"]))
    == ["Rex arrives at 05:59. If that's pm, say so."]
}
