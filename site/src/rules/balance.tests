// Plays whole seasons in three ways, to check that the game is what it says it is.
import ./airflow { Airflow }
import ./calendar
import ./fences { Fence, FenceId, fence_count }
import ./grid { Cell }
import ./grounds { Door }
import ./guest_book
import ./season { Season }

const steps: List<Cell> = [Door.blue.step, Door.red.step, Door.green.step, grounds.well_step]

type Keeper = idle | sweeper | fencer

// Sweeps the deepest step, whenever one is getting deep.
fn sweep_by_hand(edit season: Season) {
  worst = steps.max_by(step => season.sand.depths[step]) else return
  if season.sand.depths[worst] >= 3 { season.sweep(worst, season.air.toward) }
}

// The places across the wind from which one of a fence's fast lanes might reach a step.
fn likely_places(season: Season) -> List<Fence> {
  across = season.air.toward.turned(2)
  var places = List<Fence>()
  for step in steps {
    for back in [1.0, 3.0, 5.0] {
      for aside in [-7.0, -6.0, -5.0, 5.0, 6.0, 7.0] {
        middle = grid.center_of(step) - season.air.toward.unit() * back + across.unit() * aside
        places.push(Fence { middle: grid.cell_near(middle), along: across })
      }
    }
  }

  places
}

fn wind_on_steps(season: Season, id: FenceId, place: Fence) -> F64 {
  var fences = copy season.fences
  if not fences.move(id, place) { return -100.0 }
  air = Airflow(season.air.toward, fences.all)
  var total = 0.0
  for step in steps {
    total += air.speeds[step].ln() * F64(1 + season.sand.depths[step])
  }

  total -= F64(place.posts().count(post => grounds.paved[post])) * 0.2
  total
}

// Puts each fence where it gives the deepest steps the most wind, or else out of the way.
fn set_fences(edit season: Season) {
  for id in 0..fence_count {
    places = likely_places(season) + [Fence { middle: 2 * 60 + 5 + id * 10, along: :east }]
    best = places.max_by(place => wind_on_steps(season, id, place)) else return
    season.move_fence(id, best)
  }
}

fn stars_won(number: Int, keeper: Keeper) -> Int {
  var season = Season(number)
  while not season.is_over() {
    if keeper == :sweeper { sweep_by_hand(edit season) }
    if keeper == :fencer and season.tick % (4 * calendar.ticks_per_hour) == 0 {
      set_fences(edit season)
    }

    season.advance()
  }

  expect season.register.departures.size == 33
  guest_book.total_stars(season.register.departures)
}

// The stars that each keeper wins in one season.
pub data Scores { idle: Int, sweeper: Int, fencer: Int }

pub fn play(numbers: [Int]) -> List<Scores> {
  numbers.map(number => Scores {
    idle: stars_won(number, :idle),
    sweeper: stars_won(number, :sweeper),
    fencer: stars_won(number, :fencer),
  })
}

// The share of all the stars that were to be had.
pub fn percent(seasons: [Scores], stars: fn(Scores) -> Int) -> F64 {
  F64(seasons.sum(it => stars(it)) * 100) / F64(seasons.size * 33 * 5)
}

// These stand in for the hundred seasons that slow/balance.sh plays.
test "over every fifth season to 100, fences do far more than a broom" {
  set_time_limit(15m)
  seasons = play(List.filled_by(20, index => 5 * (index + 1)))
  idle = percent(seasons, it => it.idle)
  sweeper = percent(seasons, it => it.sweeper)
  fencer = percent(seasons, it => it.fencer)
  expect 60.0 < idle < 70.0 and sweeper > idle and fencer > 75.0
  expect fencer - idle > 2.0 * (sweeper - idle)
  expect seasons.count(it => it.fencer > max(it.idle, it.sweeper)) >= 15
}

test "in three hard seasons an inn that's left alone does badly, and fences still save it" {
  set_time_limit(3m)
  seasons = play([1, 2, 7])
  idle = percent(seasons, it => it.idle)
  sweeper = percent(seasons, it => it.sweeper)
  fencer = percent(seasons, it => it.fencer)
  expect idle < 55.0 and fencer > 70.0
  expect fencer - idle > 2.0 * (sweeper - idle)
}
