// The five places that have to be kept clear, and how deep the sand is at each.
import ./fences { Fences }
import ./going { cover_of }
import ./grid { Cell }
import ./grounds { Door }
import ./road { is_fenced, is_unavoidable, is_way, shallowest_way }
import ./sand { Sand }

pub type Place = door(Door) | well | road

pub const all: List<Place> = [:door(:blue), :door(:red), :door(:green), :well, :road]

pub fn Place.label(self) -> Str {
  match self {
    :door(door) => door.label
    :well => "Well"
    :road => "Road"
  }
}

// The cell whose depth says how the place is doing.
pub fn Place.spot(self, sand: Sand, fences: Fences) -> Cell {
  @spot_among(sand.depths, fences.posts())
}

pub fn Place.spot_among(self, depths: [Int], posts: [Cell]) -> Cell {
  require depths.size == grid.cell_count

  // Road's is the deepest cell of some way, and no way is shallower.
  spec avoided = if not is_fenced(posts) { posts } else { [] }
  claim if self == :road {
    is_unavoidable(depths[result], depths, avoided) and any way: List<Cell> {
      is_way(way, avoided)
        and way.has(result)
        and every cell in way { depths[cell] <= depths[result] }
    }
  }

  match self {
    :door(door) => door.step
    :well => grounds.well_step
    :road => worst_of_road(depths, posts)
  }
}

pub fn Place.depth(self, sand: Sand, fences: Fences) -> Int { sand.depths[@spot(sand, fences)] }

// What the player is told about a place.
pub table Reading | word: Str {
  clear           | "Clear"
  sandy           | "Sandy"
  buried          | "Buried"
  fenced          | "Fenced"
}

pub fn Place.reading(self, sand: Sand, fences: Fences) -> Reading {
  claim (result == :fenced) == (self == :road and is_fenced(fences.posts()))

  // Road is Buried exactly when there's no way through 3 slabs or less, and Clear when there's one
  // through 1 or less.
  claim if self == :road and result != :fenced {
    (result == :buried) == is_unavoidable(4, sand.depths, fences.posts())
      and (result == :clear) == not is_unavoidable(2, sand.depths, fences.posts())
  }

  if self == :road and shallowest_way(sand.depths, fences.posts()) is none { return :fenced }
  match cover_of(@depth(sand, fences)) {
    :clear => :clear
    :sandy => :sandy
    :buried => :buried
  }
}

// The deepest cell of the shallowest way. If the posts leave no way, the sand is judged without
// them.
fn worst_of_road(depths: [Int], posts: [Cell]) -> Cell {
  way = shallowest_way(depths, posts)
    else shallowest_way(depths, [])
    else panic("the road joins its ends")
  way.max_by(cell => depths[cell]) else panic("a way has cells")
}
