// A floor that's ready to play.
import ../rules/dictionary { Word }
import ../rules/puzzle { Puzzle }
import ./designs { Design, designs }
import ./plan { Plan, follows_plan }

pub const floor_count = designs.size

pub type FloorNumber = Int where 1 <= it <= floor_count

pub type Floor {
  pub readonly title: Text,
  pub readonly remark: Text,
  pub readonly plan: Plan,
  pub readonly puzzle: Puzzle,
}
  // The picture is drawn from the plan, and words are sent through the maze.
  claim follows_plan(@puzzle.maze, @plan)

// The same tubes, with other machines and other orders.
pub fn Floor.refitted(take self, remark: Str, take puzzle: Puzzle) -> Floor {
  proved require follows_plan(puzzle.maze, @plan)

  Floor { ..self, remark, puzzle }
}

pub fn day_floor(number: FloorNumber) -> Floor { built(designs[number - 1]) }

pub fn day_floors() -> List<Floor> { designs.map(built) }

fn built(design: Design) -> Floor {
  plan = Plan.read(design.sketch) else panic("a tube has a loose end")
  maze = plan.fit(design.fittings) else panic("the fittings don't suit the plan")
  samples = design.samples.filter_map(text => Word.of(text))
  puzzle = Puzzle.of(maze, samples) else panic("a sample doesn't reach its desk")
  Floor { title: design.title, remark: design.remark, plan, puzzle }
}
