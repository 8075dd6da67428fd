type FailureStatus = u16 where 400 <= it <= 599

// A library may refuse with just a code, and a later version may have new ones.
test "whatever the failure, its page has words and never a bare code" (
  status: FailureStatus,
  number: u8,
) {
  failure = error.new(status, code: each("over_quota", "locked_out", "new_code_{number}"))
  words = explanation(failure)
  expect words.contains(" ") and not words.contains(failure.code)
}

test "a failure's own message is shown, even if it has a code too" {
  expect explanation(error.conflict("It's sold out.", code: "sold_out")) == "It's sold out."
}
