// The five places that have to be kept clear, and how deep the sand is at each.
import ./fences { Fences }
import ./going { Cover, cover_of }
import ./grid { Cell }
import ./grounds { Door }
import ./road { is_fenced, is_unavoidable, is_way, shallowest_way }

pub type Place = door(Door) | well | road

pub const all: List<Place> = [:door(:blue), :door(:red), :door(:green), :well, :road]

pub fn Place.label(self) -> Str {
  match self {
    :door(door) => door.label
    :well => "Well"
    :road => "Road"
  }
}

// How a place is doing. `spot` is the cell that has that depth, which is where its button sweeps.
pub data Reading { spot: Cell, depth: Int, cover: Cover }

pub fn Place.reading(self, depths: [Int], fences: Fences) -> Reading {
  require depths.size == grid.cell_count
  spec posts = fences.posts()
  claim result.depth == depths[result.spot]
  claim (result.cover == :fenced) == (self == :road and is_fenced(posts))

  // Road's spot is the deepest cell of some way, and no way is shallower.
  spec avoided = if not is_fenced(posts) { posts } else { [] }
  claim if self == :road {
    is_unavoidable(result.depth, depths, avoided) and any way: List<Cell> {
      is_way(way, avoided)
        and way.has(result.spot)
        and every cell in way { depths[cell] <= result.depth }
    }
  }

  // Road is Buried exactly when there's no way through 3 slabs or less, and Clear when there's one
  // through 1 or less.
  claim if self == :road and result.cover != :fenced {
    (result.cover == :buried) == is_unavoidable(4, depths, posts)
      and (result.cover == :clear) == not is_unavoidable(2, depths, posts)
  }

  match self {
    :door(door) => reading_at(door.step, depths)
    :well => reading_at(grounds.well_step, depths)
    :road => reading_of_road(depths, fences.posts())
  }
}

fn reading_at(spot: Cell, depths: [Int]) -> Reading {
  Reading { spot, depth: depths[spot], cover: cover_of(depths[spot]) }
}

// If the posts leave no way, the sand is judged without them.
fn reading_of_road(depths: [Int], posts: [Cell]) -> Reading {
  if shallowest_way(depths, posts) is some(way) { return reading_along(way, depths) }
  unfenced = shallowest_way(depths, []) else panic("the road joins its ends")
  Reading { ..reading_along(unfenced, depths), cover: :fenced }
}

fn reading_along(way: [Cell], depths: [Int]) -> Reading {
  reading_at(way.max_by(cell => depths[cell]) else panic("a way has cells"), depths)
}
