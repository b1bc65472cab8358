import ../rules/dictionary { is_everyday }

// Each floor's orders, with every word that fills them. A separate program worked these out.
const solved = [
  "rain: brain drain grain train; star: rats",
  "froze: frozen; volley: valley; good: food",
  "knots: stink; trap: parts",
  "drew: ward; pot: put",
  "never: clever; lose: closer closes; track: struck",
  "era: aware scare share spare stare; sip: strip; bell: ball",
  "wives: olives; rowing: sowing; lung: plunge",
  "might: bright; heart: health; blank: prank",
  "mess: bless; dread: treaty; gums: smog",
  "gull: folly; snip: tens",
  "live: devil; spite: aspire; wipe: viper",
  "hips: chips whips; sung: wrong; pond: bend; star: rots",
]

test "each floor asks for what it should, and has the answers that it should" {
  index = each(0..floor_count)
  puzzle = day_floor(index + 1).puzzle
  orders = List.filled_by(
    puzzle.orders.size,
    desk => "{puzzle.orders[desk].wanted}: {puzzle.answers(desk).join(" ")}",
  )
  expect orders.join("; ") == solved[index]
}

test "every order can be filled with everyday words, all the way along" {
  for floor in day_floors() {
    for order in floor.puzzle.orders {
      stops = floor.puzzle.maze.send(order.sample).stops
      expect is_everyday(order.sample) and stops.all(stop => is_everyday(stop.text_out))
    }
  }
}
