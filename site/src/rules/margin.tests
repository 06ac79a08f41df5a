const five_stars = Stay { door: :red, has_had_water: true }
const three_stars = Stay { door: :red }
const no_stars = Stay { has_turned_back: true }

fn signed(guests: [(Int, Stay)]) -> List<Departure> {
  guests.map(((id, stay)) => Departure { id, tick: 500, stay })
}

test "the margin pairs each guest with themselves, and leaves out those who haven't signed" {
  alone = signed([(0, five_stars), (1, no_stars), (2, three_stars)])
  book = guest_book.entries(signed([(2, no_stars), (1, five_stars), (0, five_stars)]), 1)
  expect book.map(entry => of_entry(entry, alone)) == [-3, 5, 0]
  expect List.filled_by(4, count => of_book(book[..count], alone)) == [0, -3, 2, 2]
}

test label {
  27 => "+27"
  1  => "+1"
  0  => "level"
  -1 => "−1"
  -3 => "−3"
}
