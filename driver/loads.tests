test "an unusual load says which way it's out" {
  expect "{UnusualLoad.heavy(1)}" == "hoist 1 is heavy"
  expect "{UnusualLoad.light(2)}" == "hoist 2 is light"
}

fn words(refusal: LoadRefusal) -> Text { "{refusal}" }

test words {
  :not_parked        => "the group isn't parked"
  :wrong_count       => "there isn't one load for each hoist"
  :outside_limits(3) => "hoist 3's known load is outside its limits"
}
