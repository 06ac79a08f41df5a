// What the places' buttons and the sign's key do. The moves that are made on the map are in
// hands.stet.
import ./game
import ./rules/grounds { Door }
import ./rules/places { Place }

pub const slabs_per_chore = 5

// Hangs the sign on this door, or takes it down if it's there already.
pub fn toggle_sign(door: Door) {
  game.hang_sign(if game.sign == door { none } else { door })
}

pub fn move_sign_on() {
  game.hang_sign(match game.sign {
    none => :blue
    some(:blue) => :red
    some(:red) => :green
    some(:green) => none
  })
}

// Sweeps downwind, so that the wind will carry on with the job.
pub fn sweep_place(place: Place) {
  for _ in 0..slabs_per_chore {
    spot = place.reading(game.current.sand.depths, game.current.fences).spot
    game.sweep(spot, game.current.air.toward)
  }
}
