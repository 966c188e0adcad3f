fn hoist(nanometers_per_count: u16, count_at_zero: u32) -> Hoist {
  Hoist {
    top_speed: mm,
    nanometers_per_count,
    count_at_zero,
    min_load: 1,
    max_load: 1,
    max_load_shift: 1,
  }
}

test "unequal counters show the same height" {
  expect hoist(50_000, 0).height_at(200) == 10 * mm
  expect hoist(12_500, 7000).height_at(7800) == 10 * mm
}

test "a counter may roll over in either direction" {
  expect hoist(50_000, 0xffff_ffff).height_at(19) == mm
  expect hoist(50_000, 0).height_at(0xffff_ffec) == -mm
}

test "a part of a micrometer is rounded down on both sides of zero" {
  expect hoist(1500, 10).height_at(11) == 1
  expect hoist(1500, 10).height_at(9) == -2
}
