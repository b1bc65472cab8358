// Clips the first letter. What then starts with R is reversed for desk 0, and the rest is for
// desk 1.
fn clip_then_sort() -> Maze {
  machines: List<Machine> = [
    :station(:clip_first, :machine(1)),
    :junction(:starts_with('r'), :machine(2), :desk(1)),
    :station(:reverse, :desk(0)),
  ]
  Maze.of(machines, 2) else panic("unsound")
}

// Clips the first letter again and again, until three are left.
fn roundabout() -> Maze {
  machines: List<Machine> = [
    :junction(:longer_than(3), :machine(1), :desk(0)),
    :station(:clip_first, :machine(0)),
  ]
  Maze.of(machines, 1) else panic("unsound")
}

test "a junction tests the word as it is now, and not as it was sent" {
  expect clip_then_sort().send("brats").ending == :arrived(0, "star")
  expect clip_then_sort().send("rant").ending == :arrived(1, "ant")
}

test "a canister bursts at the first station that leaves no word in it" {
  trip = clip_then_sort().send("crane")
  expect trip.ending == :burst("rane")
  expect trip.stops.map(stop => stop.machine) == [0]
  expect clip_then_sort().send("train").ending == :burst("niar")
}

test "a canister bursts when its only letter is clipped" {
  expect clip_then_sort().send("a").ending == :burst("")
}

test "a canister goes round a loop until the junction lets it out" {
  trip = roundabout().send("strip")
  expect trip.stops.map(stop => copy stop.text_out) == ["strip", "trip", "trip", "rip", "rip"]
  expect trip.ending == :arrived(0, "rip")
}

test "a maze is refused if a tube leads nowhere, or if a canister could circle forever" {
  expect Maze.of([], 1) is none
  expect Maze.of([:station(:reverse, :machine(1))], 1) is none
  expect Maze.of([:station(:reverse, :desk(1))], 1) is none
  expect Maze.of([:station(:reverse, :machine(0))], 1) is none
  expect Maze.of([:junction(:starts_a_to_m, :desk(0), :machine(0))], 1) is none
  expect Maze.of([:station(:clip_last, :machine(0))], 1) is not none
}
