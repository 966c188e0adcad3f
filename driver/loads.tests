const hoist = Hoist {
  top_speed: 1,
  nanometers_per_count: 1,
  min_load: 100,
  max_load: 2000,
  max_load_shift: 300,
}

fn against_1000(load: Force) -> Weight {
  weigh(hoist, Reading { count: 0, load, torque: 0, brake: :closed }, against: 1000)
}

test against_1000 {
  i32.min_value() => :light
  699             => :light
  700             => :usual
  1300            => :usual
  1301            => :heavy
  i32.max_value() => :heavy
}

test "an unusual load says which way it's out" {
  expect "{UnusualLoad.heavy(1)}" == "hoist 1 is heavy"
  expect "{UnusualLoad.light(2)}" == "hoist 2 is light"
}

fn words(refusal: LoadRefusal) -> Text { "{refusal}" }

test words {
  :not_parked        => "the group isn't parked"
  :wrong_count       => "there isn't one load for each hoist"
  :outside_limits(3) => "hoist 3's known load is outside its limits"
}
