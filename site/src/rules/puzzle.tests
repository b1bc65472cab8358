import ./samples { small_maze, small_puzzle }

expect small_puzzle().orders.map(order => copy order.wanted) == ["star", "rain"]

test "there's no puzzle unless each sample reaches its own desk" {
  expect Puzzle.of(small_maze(), ["train", "rats"]) is none
  expect Puzzle.of(small_maze(), ["rats", "tube"]) is none
  expect Puzzle.of(small_maze(), ["rats"]) is none
}

test "any word that delivers the order fills it" {
  expect small_puzzle().filled_desk("brain") == 1
  expect small_puzzle().answers(1) == ["brain", "drain", "grain", "train"]
  expect small_puzzle().answers(0) == ["rats"]
}

test "the wrong word at the right desk fills nothing" {
  expect small_maze().send("pots").ending == :arrived(0, "stop")
  expect small_puzzle().filled_desk("pots") is none
}

test "the right word at the wrong desk fills nothing" {
  puzzle = Puzzle.of(small_maze(), ["peels", "train"]) else panic("a sample went astray")
  expect puzzle.orders[0].wanted == "sleep"
  expect small_maze().send("asleep").ending == :arrived(1, "sleep")
  expect puzzle.filled_desk("asleep") is none
}
