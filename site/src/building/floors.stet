// A floor that's ready to play.
import ../rules/dictionary { Word }
import ../rules/puzzle { Puzzle }
import ./designs { Design, designs }
import ./plan { Plan }

pub const floor_count = designs.size

pub type FloorNumber = Int where 1 <= it <= floor_count

pub data Floor { title: Text, remark: Text, plan: Plan, puzzle: Puzzle }

pub fn day_floor(number: FloorNumber) -> Floor { built(designs[number - 1]) }

pub fn day_floors() -> List<Floor> { designs.map(built) }

fn built(design: Design) -> Floor {
  plan = Plan.read(design.sketch) else panic("a tube has a loose end")
  maze = plan.fit(design.fittings) else panic("the fittings don't suit the plan")
  samples = design.samples.filter_map(text => Word.of(text))
  puzzle = Puzzle.of(maze, samples) else panic("a sample doesn't reach its desk")
  Floor { title: design.title, remark: design.remark, plan, puzzle }
}
