// What's drawn over the imagery.
import ../desk
import ../rules/coverage { Ground }
import ../rules/grid
import ../shapes
import ./holes
import ./task_list

const kinds_of_hole: List<Ground> = [:lacks_before, :lacks_after, :lacks_both]

pub view Overlay(scale: F64, marks_holes: Bool, shows_tasks: Bool) {
  <svg class="overlay" viewBox="0 0 {grid.width} {grid.height}">
    <path class="outside" d={shapes.all_but(desk.region.cells)}/>
    if desk.subject is :task(task) {
      cells = desk.cells_of(task)
      <path class="beyond-task" d={shapes.all_but(cells)}/>
      <path class="task-edge" d={shapes.line_round(cells)}/>
    }
    if desk.subject is :scene(id) {
      if marks_holes {
        <Hatching ground={lack_in(id)} path={hidden_in(id)} scale={scale}/>
      }
    } else if not desk.in_use.is_empty() {
      for ground in kinds_of_hole {
        if marks_holes {
          <Hatching
            ground={ground}
            path={shapes.spots_where(desk.region, spot => desk.grounds[spot] == ground)}
            scale={scale}
          />
        }
      }
      if holes.previewed_plan is some(plan) { <path class="gains" d={gains_of(plan)}/> }
    }
    if task_list.previewed is some(task) and desk.subject != :task(task) {
      <path class="lit" d={shapes.blocks(desk.cells_of(task))}/>
    }
    if shows_tasks { <Squares scale={scale}/> }
    <path class="guide" d={shapes.ring(desk.corners)}/>
    <path class="outline" d={shapes.line_round(desk.region.cells)}/>
  </svg>
}

fn lack_in(id: Int) -> Ground {
  if desk.listed[id].side == :before { :lacks_before } else { :lacks_after }
}

fn hidden_in(id: Int) -> Text {
  shapes.blocks(desk.region.cells.filter(cell => not desk.scenes[id].clear.has(cell)))
}

fn gains_of(plan: [Int]) -> Text {
  then = coverage.cover(desk.survey, plan)
  shapes.spots_where(
    desk.region,
    spot => then[spot] == :comparable and desk.grounds[spot] != :comparable,
  )
}

// The squares that have tasks. The style sheet leaves out their names if they're `small` and the
// frame is too.
view Squares(scale: F64) {
  <g class="squares" class.small={F64(desk.square_size.km) * scale < 1.5}>
    for square in desk.task_squares key square.name() {
      corner = square.top_left()
      <rect x={corner.x} y={corner.y} width={square.side()} height={square.side()}/>
      <text x={corner.x} y={corner.y} dx="0.25em" dy="1.1em">{square.name()}</text>
    }
  </g>
}

pub view VillageNames() {
  <svg class="overlay" viewBox="0 0 {grid.width} {grid.height}">
    for village in desk.valley.villages key village.name {
      <text class="village" x={village.position.x} y={village.position.y - village.radius - 4.0}>
        {village.name}
      </text>
    }
  </svg>
}

view Hatching(ground: Ground, path: Str, scale: F64) {
  <g class="holes {ground.name}">
    <pattern
      id="hatch-{Int(ground)}"
      width="9"
      height="9"
      patternUnits="userSpaceOnUse"
      patternTransform="rotate({hatch_angle(ground)}) scale({1.0 / scale})"
    >
      <rect width="9" height="9" opacity="0.1"/>
      <rect width="2" height="9"/>
    </pattern>
    <path fill="url(#hatch-{Int(ground)})" d={path}/>
  </g>
}

// The kinds of hole differ in slant too, for people who can't tell their colors apart.
table hatch_angle(ground: Ground) -> Int {
  :lacks_before => -45
  :lacks_after  => 45
  _             => 90
}
