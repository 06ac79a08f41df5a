// Plays whole seasons in three ways, to check that the game is what it says it is.
import ./airflow { Airflow }
import ./calendar
import ./fences { Fence, FenceId, fence_count }
import ./grid { Cell }
import ./grounds { Door }
import ./guest_book
import ./season { Season }

const steps: List<Cell> = [Door.blue.step, Door.red.step, Door.green.step, grounds.well_step]

type Keeper = idle | sweeper | fencer

// Sweeps the deepest step, whenever one is getting deep.
fn sweep_by_hand(edit season: Season) {
  worst = steps.max_by(step => season.sand.depths[step]) else return
  if season.sand.depths[worst] >= 3 { season.sweep(worst, season.air.toward) }
}

// The places across the wind from which one of a fence's fast lanes might reach a step.
fn likely_places(season: Season) -> List<Fence> {
  across = season.air.toward.turned(2)
  var places = List<Fence>()
  for step in steps {
    for back in [1.0, 3.0, 5.0] {
      for aside in [-7.0, -6.0, -5.0, 5.0, 6.0, 7.0] {
        middle = grid.center_of(step) - season.air.toward.unit() * back + across.unit() * aside
        places.push(Fence { middle: grid.cell_near(middle), along: across })
      }
    }
  }

  places
}

fn wind_on_steps(season: Season, id: FenceId, place: Fence) -> F64 {
  var fences = copy season.fences
  if not fences.move(id, place) { return -100.0 }
  air = Airflow(season.air.toward, fences.all)
  var total = 0.0
  for step in steps {
    total += air.speeds[step].ln() * F64(1 + season.sand.depths[step])
  }

  total -= F64(place.posts().count(post => grounds.paved[post])) * 0.2
  total
}

// Puts each fence where it gives the deepest steps the most wind, or else out of the way.
fn set_fences(edit season: Season) {
  for id in 0..fence_count {
    places = likely_places(season) + [Fence { middle: 2 * 60 + 5 + id * 10, along: :east }]
    best = places.max_by(place => wind_on_steps(season, id, place)) else return
    season.move_fence(id, best)
  }
}

fn stars_won(number: Int, keeper: Keeper) -> Int {
  var season = Season(number)
  while not season.is_over() {
    if keeper == :sweeper { sweep_by_hand(edit season) }
    if keeper == :fencer and season.tick % (4 * calendar.ticks_per_hour) == 0 {
      set_fences(edit season)
    }

    season.advance()
  }

  expect season.register.departures.size == 33
  guest_book.total_stars(season.register.departures)
}

test "fences do far more than a broom, and an inn that's left alone does badly" {
  set_time_limit(3m)
  seasons = [1, 2, 7]
  idle = seasons.sum(number => stars_won(number, :idle))
  sweeper = seasons.sum(number => stars_won(number, :sweeper))
  fencer = seasons.sum(number => stars_won(number, :fencer))
  most = seasons.size * 33 * 5
  expect idle * 100 < most * 55
  expect fencer * 100 > most * 70
  expect fencer - idle > 2 * (sweeper - idle)
}
