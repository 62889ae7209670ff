test "people begin alive, empty-handed and in the dark" {
  expect is_true([], :alive("Ann")) and not is_true([], :dead("Ann"))
  expect is_true([], :unclaimed("the key")) and not is_true([], :holds("Ann", "the key"))
  expect is_true([], :unaware("Ann", "the code")) and not is_true([], :knows("Ann", "the code"))
  expect not is_true([], :happened(1))
}

test "an object is with whoever got it last" {
  history: List<Fact> = [
    :holds("Ann", "the key"), :holds("Bo", "the key"), :holds("Ann", "the map"),
  ]
  expect is_true(history, :holds("Bo", "the key"))
  expect not is_true(history, :holds("Ann", "the key"))
  expect holder_of(history, "the key") == "Bo"
  expect holder_of(history + [Fact.unclaimed("the key")], "the key") is none
}

test "one person learning a secret doesn't tell another" {
  history: List<Fact> = [:knows("Ann", "the code")]
  expect is_true(history, :knows("Ann", "the code"))
  expect is_true(history, :unaware("Bo", "the code"))
}
