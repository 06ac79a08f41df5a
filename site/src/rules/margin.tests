const five_stars = Stay { door: :red, has_had_water: true }
const three_stars = Stay { door: :red }
const no_stars = Stay { has_turned_back: true }

fn signed(guests: [(Int, Stay)]) -> List<Departure> {
  guests.map(((id, stay)) => Departure { id, tick: 500, stay })
}

test "the margin pairs each guest with themselves, and leaves out those who haven't signed" {
  alone = signed([(0, five_stars), (1, no_stars), (2, three_stars)])
  book = guest_book.entries(signed([(2, no_stars), (1, five_stars), (0, five_stars)]), 1)
  expect book.map(entry => of_entry(entry, alone)) == [-3, 5, 0]
  expect List.filled_by(4, count => of_book(book[..count], alone)) == [0, -3, 2, 2]
}

test label {
  27 => "+27"
  1  => "+1"
  0  => "level"
  -1 => "−1"
  -3 => "−3"
}

fn title_in_season_5(stars: Int) -> Str { title_for(stars, 105).words }

test title_in_season_5 {
  0   => "A dune with a chimney"
  104 => "A dune with a chimney"
  105 => "Bring your own shovel"
  119 => "Bring your own shovel"
  120 => "Rustic, with texture"
  134 => "Rustic, with texture"
  135 => "Worth the detour"
  149 => "Worth the detour"
  150 => "The jewel of the desert road"
  165 => "The jewel of the desert road"
}

test "a share isn't rounded, and level earns the jewel only if the inn fell short by nothing" {
  // A quarter of 75 is 18.75, a half 37.5 and three quarters 56.25.
  expect [108, 109, 127, 128, 146, 147].map(stars => title_for(stars, 90))
    == [:shovel, :rustic, :rustic, :detour, :detour, :jewel]
  expect title_for(165, 165) == :jewel and title_for(164, 165) == :chimney
  expect title_for(164, 164) == :shovel
}
