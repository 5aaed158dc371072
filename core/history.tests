fn History.saw(edit self, offer: Size, fall_if_accepted: F64, fall_if_rejected: F64) {
  split = Split { offer, is_accepted: true, fraction: 0.5, bound: 100.0 }
  @record(split, 100.0 - fall_if_accepted)
  @record(Split { ..split, is_accepted: false }, 100.0 - fall_if_rejected)
}

test "with nothing to go on, the offer that's most in doubt scores best" {
  history = History(2)
  expect history.score(0, 0.5) > history.score(1, 0.9) > history.score(1, 1.0)
}

test "a fall on both sides beats a larger one on one side" {
  var history = History(2)
  history.saw(0, 30.0, 0.0)
  history.saw(1, 5.0, 5.0)
  expect history.score(1, 0.5) > history.score(0, 0.5)
}
