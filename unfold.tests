import ./tests/setups

fn uses_vectors(unfolder: Unfolder) -> Bool {
  readings = List<i16>.filled(64 * unfolder.sensors.size, 0)
  var answers = List<Answer>.filled(64, :conflict)
  match unfolder.method {
    :two(formula) =>
      lanes.try_resolve_all(formula, unfolder.marker, readings, edit answers, answer => answer)
    :three(formula) =>
      lanes.try_resolve_all(formula, unfolder.marker, readings, edit answers, answer => answer)
    :four(formula) =>
      lanes.try_resolve_all(formula, unfolder.marker, readings, edit answers, answer => answer)
    :search(_) | :whole_range => false
  }
}

// The proofs and the other tests would pass if every setup went to the search.
test "radars with two to four sensors are resolved in vectors, with or without a marker" {
  marker: Int? = each(none, -32_768, 32_768)
  for number in 0..3 {
    expect uses_vectors(setups.with_marker(setups.radar(number), marker))
  }

  periods: List<Int> = each([200, 300, 500, 700], [1327, 1619, 2003, 2477])
  expect uses_vectors(
    Unfolder.new(with_tolerance(periods, 24), Range { low: -10_000, high: 10_000 }, marker)
  )
}
