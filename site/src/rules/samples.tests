import ./maze { Machine, Maze }
import ./puzzle { Puzzle }

// Words that end in S are reversed for desk 0, and the rest are clipped for desk 1.
pub fn small_maze() -> Maze {
  machines: List<Machine> = [
    :junction(:ends_with('s'), :machine(1), :machine(2)),
    :station(:reverse, :desk(0)),
    :station(:clip_first, :desk(1)),
  ]
  Maze.of(machines, 2) else panic("unsound")
}

// Desk 0 wants STAR, and desk 1 wants RAIN.
pub fn small_puzzle() -> Puzzle {
  Puzzle.of(small_maze(), ["rats", "train"]) else panic("a sample went astray")
}
