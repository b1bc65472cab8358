fn after_a_miss_on(nights: [Int]) -> Progress {
  var progress = Progress()
  for night in nights { progress.play(Posting(:night(night)), :send("tube")) }
  progress
}

expect Progress().next_night() == :night(1)
expect after_a_miss_on([1, 3, 2]).next_night() == :night(2)

// A friend's link to a far night doesn't move the player on.
expect after_a_miss_on([1, 500]).next_night() == :night(1)
