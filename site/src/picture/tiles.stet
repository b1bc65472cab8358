// The letters that hover over a canister, and how they move as a station works on them.
import math { pi, tau }
import ../rules/spelling { Change }
import ./layout { blend }

const spacing = 33.0

pub data Tile {
  letter: Char,
  x: F64,
  y: F64 = 0.0,
  degrees: F64 = 0.0,
  // A tile is squashed flat halfway through turning over.
  height: F64 = 1.0,
  opacity: F64 = 1.0,
  is_meddled_with: Bool = false,
}

pub fn Tile.transform(self) -> Text {
  "translate({@x.to_fixed(1)} {@y.to_fixed(1)}) rotate({@degrees.to_fixed(0)}) scale(1 {@height.to_fixed(2)})"
}

// Starts and stops gently.
pub fn eased(share: F64) -> F64 { (1.0 - (pi * share.clamp(0.0, 1.0)).cos()) / 2.0 }

fn slot(index: Int, count: Int) -> F64 { (F64(index) - F64(count - 1) / 2.0) * spacing }

pub fn at_rest(word: Str) -> List<Tile> {
  letters = word.char_list()
  List.filled_by(letters.size, i => Tile { letter: letters[i], x: slot(i, letters.size) })
}

// The share runs from 0, when the station starts, to 1.
pub fn changing(change: Change, word: Str, share: F64) -> List<Tile> {
  match change {
    :clip_first => clipping(at_rest(word), 0, -1.0, share)
    :clip_last => clipping(at_rest(word), word.size - 1, 1.0, share)
    :reverse => at_rest(word).map(tile => swung_round(tile, share))
    else => turning_over(at_rest(word), change.apply(word).char_list(), share)
  }
}

// The clipped tile is flicked off to one side, and the rest close up toward the middle.
fn clipping(take tiles: List<Tile>, clipped: Int, side: F64, share: F64) -> List<Tile> {
  for i, edit tile in tiles {
    if i == clipped {
      tile = thrown(tile, side * 70.0, -90.0, share)
    } else {
      tile.x += side * share * spacing / 2.0
    }
  }

  tiles
}

fn swung_round(tile: Tile, share: F64) -> Tile {
  Tile { ..tile, x: blend(tile.x, -tile.x, share), y: tile.x * 0.45 * (pi * share).sin() }
}

fn turning_over(take tiles: List<Tile>, letters: [Char], share: F64) -> List<Tile> {
  for i, edit tile in tiles {
    if tile.letter == letters[i] { continue }
    tile.height = (pi * share).cos().abs()
    tile.is_meddled_with = true
    if share > 0.5 { tile.letter = letters[i] }
  }

  tiles
}

pub fn scattering(scraps: Str, share: F64) -> List<Tile> {
  var tiles = at_rest(scraps)
  for i, edit tile in tiles {
    tile = thrown(tile, tile.x * 3.0 + 12.0, -190.0 - 60.0 * (F64(i) * tau / 3.0).cos(), share)
  }

  tiles
}

fn thrown(tile: Tile, sideways: F64, upward: F64, share: F64) -> Tile {
  Tile {
    ..tile,
    x: tile.x + sideways * share,
    y: upward * share + 240.0 * share * share,
    degrees: sideways * 2.0 * share,
    opacity: 1.0 - share * share * share,
    is_meddled_with: true,
  }
}
