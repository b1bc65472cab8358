// Where a maze's tubes run. A plan is read from a sketch such as this one, and both the maze and
// its picture are made from the plan, so a canister can only go where a tube is drawn.
//
//         >---b>--1       @        is the inlet.
//         Y               a to m   are the machines, and 1 to 4 are the desks.
//     @>--a               > < ^ v  turn a tube, and start the one that leaves a station.
//         N               Y N      start the two tubes that leave a junction.
//         >---c>--2       - |      carry a tube straight on, even across another.
import ../rules/maze { Machine, Maze, Place, entrance }
import ../rules/spelling { Change, Question }

pub data Cell { column: Int, row: Int }

// The corners include both ends, which are the middles of the things that the tube joins.
pub data Tube { corners: List<Cell>, to: Place }

pub type Exits = onward(Tube) | fork(yes: Tube, no: Tube)

// The spot for one machine.
pub data Site { cell: Cell, exits: Exits }

pub type Plan {
  pub readonly inlet: Tube,
  pub readonly sites: List<Site>,
  pub readonly desks: List<Cell>,
  pub readonly columns: Int,
  pub readonly rows: Int,
}
  // Each tube runs from its own machine to the very spot of the machine or desk that it serves.
  claim @inlet.to == entrance and ends_at_its_place(@inlet, @sites, @desks)
  claim every site in @sites { is_plumbed_in(site, @sites, @desks) }

// A junction's two tubes lead to different places, so the place tells which one a canister took.
fn is_plumbed_in(site: Site, sites: [Site], desks: [Cell]) -> Bool {
  match site.exits {
    :onward(tube) => tube.corners.first() == site.cell and ends_at_its_place(tube, sites, desks)
    :fork(yes, no) => yes.to != no.to
      and yes.corners.first() == site.cell
      and ends_at_its_place(yes, sites, desks)
      and no.corners.first() == site.cell
      and ends_at_its_place(no, sites, desks)
  }
}

fn ends_at_its_place(tube: Tube, sites: [Site], desks: [Cell]) -> Bool {
  match tube.to {
    :machine(index) => index < sites.size and tube.corners.last() == sites[index].cell
    :desk(desk) => desk < desks.size and tube.corners.last() == desks[desk]
  }
}

// The maze sends a canister just where the plan's tubes go, with yes and no on the same tubes.
pub spec fn follows_plan(maze: Maze, plan: Plan) -> Bool {
  maze.desk_count == plan.desks.size
    and maze.machines.size == plan.sites.size
    and every index, site in plan.sites { suits_site(maze.machines[index], site) }
}

spec fn suits_site(machine: Machine, site: Site) -> Bool {
  match machine {
    :station(_, next) => site.exits is :onward(tube) and tube.to == next
    :junction(_, if_yes, if_no) =>
      site.exits is :fork(yes, no) and yes.to == if_yes and no.to == if_no
  }
}

// What's installed at a site.
pub type Fitting = station(Change) | junction(Question)

pub fn Site.tubes(self) -> List<Tube> {
  match @exits {
    :onward(tube) => [tube]
    :fork(yes, no) => [yes, no]
  }
}

pub fn Site.tube_to(self, place: Place) -> Tube {
  @tubes().first_where(tube => tube.to == place) else panic("the maze wasn't made from this plan")
}

// This is in cells.
pub fn Tube.length(self) -> Int {
  List
    .filled_by(@corners.size - 1, i => {
      (from, to) = (@corners[i], @corners[i + 1])
      (to.column - from.column).abs() + (to.row - from.row).abs()
    })
    .sum()
}

pub fn Plan.tubes(self) -> List<Tube> { [@inlet] + @sites.flat_map(site => site.tubes()) }

// Returns none unless there's a fitting of the right kind for each site.
pub fn Plan.fit(self, fittings: [Fitting]) -> Maze? {
  claim if result is some(maze) { follows_plan(maze, self) }

  if fittings.size != @sites.size { return none }

  var machines = List<Machine>()
  for index, site in @sites {
    machines.push(match (site.exits, fittings[index]) {
      (:onward(tube), :station(change)) => :station(change, tube.to)
      (:fork(yes, no), :junction(question)) => :junction(question, yes.to, no.to)
      else => return none
    })
  }

  Maze.of(machines, @desks.size)
}

table Heading | arrow: Char | columns: Int | rows: Int {
  right       | '>'         | 1            | 0
  left        | '<'         | -1           | 0
  up          | '^'         | 0            | -1
  down        | 'v'         | 0            | 1
}

fn Cell.step(self, heading: Heading) -> Cell {
  Cell { column: @column + heading.columns, row: @row + heading.rows }
}

const machine_marks = "abcdefghijklm".char_list()
const desk_marks = "1234".char_list()

type Sketch { marks: Map<Cell, Char> }

// Returns none if the sketch has a loose end, a junction whose tubes lead to the same place, or a
// tube that ends at a mark which is repeated or out of sequence.
pub fn Plan.read(text: Str) -> Plan? {
  sketch = Sketch(text)
  inlet = try sketch.onward_tube(try sketch.find('@'))
  var sites = List<Site>()
  for mark in machine_marks {
    cell = sketch.find(mark) else break
    sites.push(Site { cell, exits: try sketch.exits(cell) })
  }

  desks = desk_marks.filter_map(mark => sketch.find(mark))
  if inlet.to != entrance or not ends_at_its_place(inlet, sites, desks) { return none }
  if not sites.all(site => is_plumbed_in(site, sites, desks)) { return none }

  lines = text.lines()
  Plan { inlet, sites, desks, columns: try lines.map(line => line.size).max(), rows: lines.size }
}

fn Sketch.new(text: Str) -> Sketch {
  var marks = Map<Cell, Char>()
  for row, line in text.lines() {
    for column, mark in line.char_list() {
      if mark != ' ' { marks[Cell { column, row }] = mark }
    }
  }

  Sketch { marks }
}

fn Sketch.find(self, wanted: Char) -> Cell? {
  for cell, mark in @marks {
    if mark == wanted { return cell }
  }

  none
}

fn Sketch.exits(self, cell: Cell) -> Exits? {
  if @onward_tube(cell) is some(tube) { return :onward(tube) }
  :fork(try @branch(cell, 'Y'), try @branch(cell, 'N'))
}

fn Sketch.onward_tube(self, start: Cell) -> Tube? {
  @follow(start, try Heading.all.first_where(way => @marks.get(start.step(way)) == way.arrow))
}

fn Sketch.branch(self, start: Cell, mark: Char) -> Tube? {
  @follow(start, try Heading.all.first_where(way => @marks.get(start.step(way)) == mark))
}

fn Sketch.follow(self, start: Cell, first_heading: Heading) -> Tube? {
  var corners: List<Cell> = [start], cell = start, heading = first_heading

  // A tube that's longer than this is going round in a circle.
  for _ in 0..2 * @marks.size {
    cell = cell.step(heading)
    mark = try @marks.get(cell)
    if place_marked(mark) is some(to) { return Tube { corners: corners + [cell], to } }
    if Heading.all.first_where(way => way.arrow == mark and way != heading) is some(turn) {
      corners.push(cell)
      heading = turn
    }
  }

  none
}

fn place_marked(mark: Char) -> Place? {
  if machine_marks.find(mark) is some(index) { return :machine(index) }
  :desk(try desk_marks.find(mark))
}
