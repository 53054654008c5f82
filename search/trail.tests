type FewLevels = Int where 0 <= it <= 2

test "a trail gives back the levels that it was given" (levels: List<FewLevels>) {
  var trail: Trail = :start
  for at, level in levels { trail = extended(trail, at, level) }
  expect levels_of(trail, levels.size).map(level => Int(level)) == levels.map(level => Int(level))
}
