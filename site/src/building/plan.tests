const crossed = """
      >---b>--v >-1
      Y       | |
  @>--a     >-|-^
      N     | |
      >-----^ >---2
  """

fn cells(pairs: [(Int, Int)]) -> List<Cell> { pairs.map(((column, row)) => Cell { column, row }) }

test "tubes are followed round corners and straight over crossings" {
  plan = Plan.read(crossed) else panic("a loose end")
  expect (plan.columns, plan.rows) == (17, 5)
  expect plan.desks == cells([(16, 0), (16, 4)])
  expect plan.inlet.corners == cells([(0, 2), (4, 2)])
  expect plan.sites[0].tubes().map(tube => tube.to) == [:machine(1), :desk(0)]
  expect plan.sites[1].tubes()
    == [Tube { corners: cells([(8, 0), (12, 0), (12, 4), (16, 4)]), to: :desk(1) }]
}

test "a plan is fitted with one machine of the right kind at each site" {
  plan = Plan.read(crossed) else panic("a loose end")
  maze = plan.fit([:junction(:ends_with('s')), :station(:reverse)]) else panic("a bad fit")
  expect maze.send("rats").ending == :arrived(1, "star")
  expect maze.send("rat").ending == :arrived(0, "rat")
  expect plan.fit([:station(:reverse), :junction(:ends_with('s'))]) is none
  expect plan.fit([:junction(:ends_with('s'))]) is none
}

test "a sketch with a loose end is refused" {
  expect Plan.read("@>-a>-1") is not none
  expect Plan.read(each("", "@>-a>- 1", "@>-aY-1", "@>-1", "@>-a>>-<")) is none
}

test "a sketch is refused if a tube would be drawn to one place and deliver to another" {
  expect Plan.read("@>-a>-b>-1 2") is not none

  // In turn, these have a second desk 1, a second machine b, no desk 2 and no desk 1.
  expect Plan.read(each("1 @>-a>-1", "b>-1 @>-a>-b>-1", "@>-a>-3 1", "@>-a>-2 3")) is none
}

test "a junction is refused if both its tubes lead to the same place" {
  expect Plan.read("@>-aY-1\n   N\n   >--2") is not none
  expect Plan.read("@>-aY-1\n   N  |\n   >--^") is none
}
