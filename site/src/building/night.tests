fn summary(floor: Floor) -> Text {
  floor.puzzle.orders.map(order => "{order.sample}>{order.wanted}").join(" ")
}

test "every night has new machines, and orders that everyday words fill with no short cut" {
  set_time_limit(120s)
  number = each(1..=20)
  puzzle = night_floor(number).puzzle
  expect puzzle.maze != floor_refitted_on(number).puzzle.maze
  expect Set.of(puzzle.orders.map(order => copy order.wanted)).size == puzzle.orders.size
  for desk, order in puzzle.orders {
    expect is_everyday(order.sample) and is_everyday(order.wanted)
    expect puzzle.answers(desk).has(order.sample) and not puzzle.answers(desk).has(order.wanted)
  }
}

test "ten nights in a row are on ten different floors" {
  expect Set.of(List.filled_by(10, night => floor_refitted_on(night + 1).title)).size == 10
}

// Saved games and shared links name a night by its number, so a night shouldn't change.
expect summary(night_floor(1)) == "block>cluck rowed>wed"
expect summary(night_floor(9)) == "swiped>wiped ledger>edge denim>mined"
expect summary(night_floor(2)) == "flint>lint revere>sever soiled>tailed"
