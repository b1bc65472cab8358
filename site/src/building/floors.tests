import ../rules/dictionary { is_everyday }
import ./plan { Cell, Tube }

// Each floor's orders, with every word that fills them. A separate program worked these out.
const solved = [
  "rain: brain drain grain train; star: rats",
  "froze: frozen; volley: valley; good: food",
  "knots: stink; trap: parts",
  "drew: ward; pot: put",
  "never: clever; lose: closer closes; track: struck",
  "era: aware scare share spare stare; sip: strip; bell: ball",
  "wives: olives; rowing: sowing; lung: plunge",
  "might: bright; heart: health; blank: prank",
  "mess: bless; dread: treaty; gums: smog",
  "gull: folly; snip: tens",
  "live: devil; spite: aspire; wipe: viper",
  "hips: chips whips; sung: wrong; pond: bend; star: rots",
]

test "each floor asks for what it should, and has the answers that it should" {
  index = each(0..floor_count)
  puzzle = day_floor(index + 1).puzzle
  orders = List.filled_by(
    puzzle.orders.size,
    desk => "{puzzle.orders[desk].wanted}: {puzzle.answers(desk).join(" ")}",
  )
  expect orders.join("; ") == solved[index]
}

test "every order can be filled with everyday words, all the way along" {
  for floor in day_floors() {
    for order in floor.puzzle.orders {
      stops = floor.puzzle.maze.send(order.sample).stops
      expect is_everyday(order.sample) and stops.all(stop => is_everyday(stop.text_out))
    }
  }
}

type Passage = across | upright | turning

// How a tube goes through each cell between its two ends.
fn passages(tube: Tube) -> Map<Cell, Passage> {
  var found = Map<Cell, Passage>()
  for i in 1..tube.corners.size {
    (from, to) = (tube.corners[i - 1], tube.corners[i])
    for column in min(from.column, to.column) + 1..max(from.column, to.column) {
      found[Cell { column, row: from.row }] = :across
    }

    for row in min(from.row, to.row) + 1..max(from.row, to.row) {
      found[Cell { column: from.column, row }] = :upright
    }

    if i > 1 { found[from] = :turning }
  }

  found
}

test "tubes that lead to different places meet only where one goes straight over the other" {
  var crossings = 0
  for floor in day_floors() {
    tubes = floor.plan.tubes()
    for i, tube in tubes {
      for other in tubes[..i].filter(other => other.to != tube.to) {
        for cell, passage in passages(tube) {
          other_passage = passages(other).get(cell) else continue
          expect (passage, other_passage) is (:across, :upright) | (:upright, :across)
          crossings += 1
        }
      }
    }
  }

  // There's one on each of floors 1, 2, 3, 5, 7 and 11.
  expect crossings == 6
}

test "no order has a short cut: every station changes every answer" {
  puzzle = day_floor(each(1..=floor_count)).puzzle
  for desk, order in puzzle.orders {
    for answer in puzzle.answers(desk) {
      expect answer != order.wanted
      for stop in puzzle.maze.send(answer).stops {
        expect puzzle.maze.machines[stop.machine] is :junction(_, _, _)
          or stop.text_out != stop.word_in
      }
    }
  }
}
