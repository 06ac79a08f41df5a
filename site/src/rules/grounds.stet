// The things that never move: the inn and its doors, the well, the road and its paths.
import ./grid { Cell, Point, cell_count, center_of, columns, distance_to_segment, point }

pub data Block { left: Int, top: Int, width: Int, height: Int }

fn Block.has(self, cell: Cell) -> Bool {
  @left <= grid.column_of(cell) < @left + @width and @top <= grid.row_of(cell) < @top + @height
}

// The inn is three buildings, so that sand can blow between them and no wind buries every door.
pub const west_lodge = Block { left: 16, top: 15, width: 7, height: 4 }
pub const hall = Block { left: 27, top: 13, width: 7, height: 7 }
pub const east_lodge = Block { left: 38, top: 15, width: 7, height: 4 }
pub const well = Block { left: 48, top: 23, width: 3, height: 2 }

pub fn is_wall(cell: Cell) -> Bool {
  west_lodge.has(cell) or hall.has(cell) or east_lodge.has(cell) or well.has(cell)
}

pub const walls = List.filled_by(cell_count, cell => is_wall(cell))

// A door's step is the cell in front of it, where a guest has to stand to go in.
pub table Door | step: Cell        | label: Str {
  blue         | 19 * columns + 19 | "Blue door"
  red          | 20 * columns + 30 | "Red door"
  green        | 19 * columns + 41 | "Green door"
}

pub const beds_per_door = 2

pub const well_step: Cell = 25 * columns + 49

pub fn is_step(cell: Cell) -> Bool { cell == well_step or Door.all.any(door => door.step == cell) }

// The two ends of the road, where guests come and go.
pub table Gate | cell: Cell {
  west         | 31 * columns
  east         | 33 * columns + 59
}

// Paving covers the cells whose centers are within half its width of the line through its points.
pub data Paving { width: F64, points: List<Point> }

pub const road = Paving {
  width: 2.8,
  points: [
    point(-1.0, 31.5), point(8.0, 31.5), point(15.0, 30.2), point(22.0, 28.2), point(30.5, 27.5),
    point(38.0, 28.4), point(45.5, 30.8), point(52.0, 33.0), point(61.0, 33.6),
  ],
}

pub const paths: List<Paving> = [
  Paving { width: 1.5, points: [point(19.5, 19.2), point(19.5, 28.5)] },
  Paving { width: 1.5, points: [point(30.5, 20.2), point(30.5, 27.5)] },
  Paving { width: 1.5, points: [point(41.5, 19.2), point(41.5, 29.0)] },
  Paving { width: 1.5, points: [point(49.5, 25.2), point(49.5, 32.0)] },
]

fn Paving.covers(self, cell: Cell) -> Bool {
  for end in 1..@points.size {
    distance = distance_to_segment(center_of(cell), @points[end - 1], @points[end])
    if distance <= @width / 2.0 { return true }
  }

  false
}

pub const paved =
  List.filled_by(cell_count, cell => { road.covers(cell) or paths.any(path => path.covers(cell)) })

pub const road_cells =
  List<Cell>.filled_by(cell_count, cell => cell).filter(cell => road.covers(cell))

// A guest can leave by any part of the road's width, at either end.
pub const ways_out = road_cells.filter(cell => grid.is_edge(cell))

// Someone whose road is blocked at its end comes or goes this many cells along the edge, at most.
pub const longest_detour = 12

pub const ways_round = List<Cell>.filled_by(cell_count, cell => cell).filter(cell => {
  Gate.all.any(gate => {
    grid.column_of(cell) == grid.column_of(gate.cell)
      and (grid.row_of(cell) - grid.row_of(gate.cell)).abs() <= longest_detour
  })
})

expect Door.all.all(
  door => paved[door.step] and not walls[door.step] and walls[door.step - columns]
)

expect paved[well_step] and not walls[well_step] and walls[well_step - columns]
expect Gate.all.all(gate => road_cells.has(gate.cell) and grid.is_edge(gate.cell))
