// What the tests of the rules share with each other, and with the page's.
import ./grid { Cell, cell_at }
import ./grounds
import ./sand { Sand }
import ./season { Season }

pub fn at(column: Int, row: Int) -> Cell { cell_at(column, row) else panic("off the map") }

pub fn heap(cell: Cell, slabs: Int) -> Sand { Sand(grounds.walls, List.filled(slabs, cell)) }

pub fn played_until(take season: Season, is_time: fn(Season) -> Bool) -> Season {
  while not is_time(season) {
    if season.is_over() { panic("the season ended first") }
    season.advance()
  }

  season
}

pub fn played_to(take season: Season, tick: Int) -> Season {
  played_until(season, it => it.tick == tick)
}

pub fn played_to_the_end(take season: Season) -> Season { played_until(season, it => it.is_over()) }
