// What the sand and the fences mean for someone on foot.
import ./grid { Cell, cell_count }
import ./grounds
import ./route { Going, Terrain }
import ./sand { Sand }

// Guests can wade through sand up to this depth.
pub const deepest_wade = 3

// What the player is told about a place.
pub table Cover | word: Str {
  clear         | "Clear"
  sandy         | "Sandy"
  buried        | "Buried"
  fenced        | "Fenced"
}

// This goes by the sand alone, so it's never `fenced`.
pub fn cover_of(depth: Int) -> Cover {
  if depth > deepest_wade { :buried } else if depth >= 2 { :sandy } else { :clear }
}

pub fn terrain_of(sand: Sand, fence_posts: [Cell]) -> Terrain {
  // Only a wall, a fence or more than 3 slabs ever stops a guest, and each of those always does.
  claim every cell: Cell {
    (result.going[cell] is none)
      == (sand.walls[cell] or sand.depths[cell] > 3 or fence_posts.has(cell))
  }

  // Paving is easier than open ground, and each slab makes either harder.
  claim every cell: Cell {
    if result.going[cell] is some(going) {
      going == 2 * sand.depths[cell] + if grounds.paved[cell] { 3 } else { 5 }
    }
  }

  var going = List.filled_by(cell_count, cell => going_at(sand, cell))
  for post in fence_posts { going[post] = none }

  Terrain { going }
}

fn going_at(sand: Sand, cell: Cell) -> Going? {
  depth = sand.depths[cell]
  if sand.walls[cell] or depth > deepest_wade { return none }
  (if grounds.paved[cell] { 3 } else { 5 }) + 2 * depth
}
