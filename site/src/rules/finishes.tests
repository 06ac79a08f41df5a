test "a season's best is its highest score, in whatever order they came" {
  finishes =
    [(1, 90), (7, 68), (1, 117), (1, 66), (2, 0)].map(((season, stars)) => Finish { season, stars })
  for found in [bests(finishes), bests(finishes.reversed())] {
    expect [1, 2, 3, 7].map(season => found.get(season)?.stars)
      == [some(117), some(0), none, some(68)]
  }
}

test "a finish that no season could have given can't be read" {
  expect json.try_decode<Finish>(`{"season":1,"stars":165}`) == Finish { season: 1, stars: 165 }
  for text in [
    `{"season":0,"stars":90}`,
    `{"season":10000,"stars":90}`,
    `{"season":1,"stars":166}`,
    `{"season":1,"stars":-1}`,
    `{"season":1,"stars":90,"left_alone":166}`,
    `{"season":1}`,
    "sand",
  ] {
    expect json.try_decode<Finish>(text) is none
  }
}

test "the largest margin comes first, ties go by the lower number, and an unknown margin is last" {
  finishes = [
    Finish { season: 31, stars: 148, left_alone: 148 },
    Finish { season: 2, stars: 165 },
    Finish { season: 5, stars: 104, left_alone: 105 },
    Finish { season: 7, stars: 68, left_alone: 68 },
    Finish { season: 100, stars: 117, left_alone: 90 },
  ]
  expect ranked(finishes).map(it => it.season) == [100, 7, 31, 5, 2]
}
