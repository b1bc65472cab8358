fn legible(tiles: [Tile]) -> List<(Char, Text)> {
  tiles
    .filter(tile => tile.opacity > 0.5)
    .sorted_by(tile => tile.x.to_int_clamped(-999, 999))
    .map(tile => (tile.letter, (tile.x + 500.0).to_fixed(1)))
}

test "a station starts from the word that went in, and ends on just what comes out" (
  change: Change,
) {
  word = each("a", "tube", "drawer")
  expect legible(changing(change, word, 0.0)) == legible(at_rest(word))
  expect legible(changing(change, word, 1.0)) == legible(at_rest(change.apply(word)))
}
