// The five places that have to be kept clear, and how deep the sand is at each.
import ./fences { Fences }
import ./going { cover_of }
import ./grid { Cell, cell_count, column_of, columns }
import ./grounds { Door }
import ./road { is_fenced, is_unavoidable }
import ./route { Going, Terrain, easiest_route }
import ./sand { Sand }

pub type Place = door(Door) | well | road

pub const all: List<Place> = [:door(:blue), :door(:red), :door(:green), :well, :road]

pub fn Place.label(self) -> Str {
  match self {
    :door(door) => door.label
    :well => "Well"
    :road => "Road"
  }
}

// The cell whose depth says how the place is doing.
pub fn Place.spot(self, sand: Sand) -> Cell { @spot_among(sand.depths) }

pub fn Place.spot_among(self, depths: [Int]) -> Cell {
  match self {
    :door(door) => door.step
    :well => grounds.well_step
    :road => worst_of_road(depths)
  }
}

pub fn Place.depth(self, sand: Sand) -> Int { sand.depths[@spot(sand)] }

// What the player is told about a place.
pub table Reading | word: Str {
  clear           | "Clear"
  sandy           | "Sandy"
  buried          | "Buried"
  fenced          | "Fenced"
}

pub fn Place.reading(self, sand: Sand, fences: Fences) -> Reading {
  claim (result == :fenced) == (self == :road and is_fenced(fences.posts()))

  // Road is Buried exactly when there's no way through 3 slabs or less, and Clear when there's one
  // through 1 or less.
  claim if self == :road and result != :fenced {
    (result == :buried) == is_unavoidable(4, sand.depths, fences.posts())
      and (result == :clear) == not is_unavoidable(2, sand.depths, fences.posts())
  }

  if self == :road and is_road_fenced(fences) { return :fenced }
  match cover_of(@depth(sand)) {
    :clear => :clear
    :sandy => :sandy
    :buried => :buried
  }
}

const road_slices = List.filled_by(columns, column => {
  grounds.road_cells.filter(cell => column_of(cell) == column)
})

// A walker keeps to the road's clearer side, so its worst place is where even that side is deepest.
fn worst_of_road(depths: [Int]) -> Cell {
  clearest = road_slices.filter_map(slice => slice.min_by(cell => depths[cell]))
  clearest.max_by(cell => depths[cell]) else panic("the road has cells")
}

// Whether the fences alone leave no route along the road's paving, from one end to the other.
fn is_road_fenced(fences: Fences) -> Bool {
  var going = List<Going?>.filled(cell_count, none)
  for cell in grounds.road_cells { going[cell] = 1 }
  for post in fences.posts() { going[post] = none }

  terrain = Terrain { going }
  starts = road_slices[0].filter(cell => terrain.going[cell] is not none)
  starts.all(start => easiest_route(terrain, start, road_slices[columns - 1]) is none)
}
