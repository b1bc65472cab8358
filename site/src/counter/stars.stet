// A row of stars, of which the first few are lit.
import ../rules/logbook { Logbook, most_stars }
import ../rules/puzzle { Puzzle }

pub view Stars(lit: Int, out_of: Int) {
  <span class="stars" role="img" aria-label="{lit} of {out_of} stars">
    <span class="lit">{"★".repeat(lit)}</span>
    {"☆".repeat(out_of - lit)}
  </span>
}

// The stars that have been earned on a floor or night, out of all that it has.
pub view FloorStars(logbook: Logbook, puzzle: Puzzle) {
  <Stars lit={logbook.total_stars(puzzle)} out_of={puzzle.orders.size * most_stars}/>
}
