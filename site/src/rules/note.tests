import ../building/floors { day_floor }
import ./dictionary { all_words }
import ./samples { small_puzzle }

// Machine 0 asks for a final S, machine 1 reverses for STAR, and machine 2 clips for RAIN.
fn on_small_puzzle(machine: Size, note: Note) -> Outlook {
  outlook_for(small_puzzle(), machine, note)
}

test on_small_puzzle {
  0, "rats"  => :delivers(0)
  1, "rats"  => :delivers(0)
  2, "rats"  => :bursts("ats")
  2, "train" => :delivers(1)
  1, "pots"  => :misses(0, "stop")
  2, "a"     => :bursts("")
  2, "zrain" => :unlisted
  2, "?rain" => :has_gaps
}

test "a word that one desk wants is no delivery at another" {
  expect outlook_for(day_floor(12).puzzle, 6, "sung") == :misses(0, "sung")
}

test "each step of every real trip is ticked just when that trip fills an order" {
  puzzle = day_floor(each(6, 9, 10, 12)).puzzle
  for word in all_words() {
    fills = puzzle.filled_desk(word) is not none
    for stop in puzzle.maze.send(word).stops {
      expect outlook_for(puzzle, stop.machine, stop.word_in).mark()
        == if fills { :tick } else { :cross }
    }
  }
}
