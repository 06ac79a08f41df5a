import ./grid { Cell, cell_at }

pub fn at(column: Int, row: Int) -> Cell { cell_at(column, row) else panic("off the map") }
