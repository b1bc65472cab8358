// A maze, with an order from each of its desks.
import ./dictionary { Word, all_words }
import ./maze { Maze }

// The sample is the word that the program sent to make the order. Other words may fill it too.
pub data Order { wanted: Word, sample: Word }

// A desk's order is at the desk's index.
pub type Puzzle { pub readonly maze: Maze, pub readonly orders: List<Order> }
  claim @orders.size == @maze.desk_count
  // A desk asks only for what these same tubes have made of a listed word.
  claim every desk, order in @orders {
    @maze.send(order.sample).ending == :arrived(desk, order.wanted)
  }

// Sends one sample for each desk, which then asks for whatever arrived. Returns none if a sample
// bursts, or reaches another desk.
pub fn Puzzle.of(take maze: Maze, samples: [Word]) -> Puzzle? {
  claim if result is some(puzzle) {
    identical(puzzle.maze, maze) and puzzle.orders.map(order => order.sample) == samples
  }

  if samples.size != maze.desk_count { return none }

  var orders = List<Order>()
  for desk, sample in samples {
    :arrived(reached, wanted) = maze.send(sample).ending else return none
    if reached != desk { return none }
    orders.push(Order { wanted, sample })
  }

  Puzzle { maze, orders }
}

// The desk whose order this word delivers, if there is one.
pub fn Puzzle.filled_desk(self, word: Word) -> Size? {
  claim every desk, order in @orders {
    (result == some(desk)) == (@maze.send(word).ending == :arrived(desk, order.wanted))
  }

  claim if result is some(desk) { desk < @orders.size }

  :arrived(desk, arrival) = @maze.send(word).ending else return none
  if arrival == @orders[desk].wanted { desk } else { none }
}

// Every word in the dictionary that would deliver this desk's order.
pub fn Puzzle.answers(self, desk: Size) -> List<Word> {
  claim every word: Word {
    result.count_of(word) == if delivers(self, word, desk) { 1 } else { 0 }
  }

  all_words().filter(word => @filled_desk(word) == desk).sorted()
}

// The words that would have done as well as the one that was sent.
pub fn Puzzle.other_answers(self, desk: Size, sent: Word) -> List<Word> {
  claim every word: Word {
    result.count_of(word) == if word != sent and delivers(self, word, desk) { 1 } else { 0 }
  }

  @answers(desk).filter(word => word != sent)
}

spec fn delivers(puzzle: Puzzle, word: Word, desk: Size) -> Bool {
  desk < puzzle.orders.size
    and puzzle.maze.send(word).ending == :arrived(desk, puzzle.orders[desk].wanted)
}

// No desk is left waiting for something that can't be sent.
pub proof fn every_order_can_be_filled(puzzle: Puzzle, desk: Size) {
  require desk < puzzle.orders.size
  claim puzzle.filled_desk(puzzle.orders[desk].sample) == some(desk)
}
