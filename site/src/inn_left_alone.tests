import ./rules/helpers { played_until }

test "left alone, seasons 1, 5, 7 and 31 win 90, 105, 68 and 148 stars" {
  set_time_limit(3m)
  for (number, stars) in [(1, 90), (5, 105), (7, 68), (31, 148)] {
    inn = InnLeftAlone(number)
    expect inn.stars() == stars
    expect inn.departures.map(it => it.id).sorted() == List.filled_by(33, id => id)
  }
}

test "each picture is that of the same season at its half hour, and the last is of its end" {
  set_time_limit(2m)
  frames = InnLeftAlone(1).frames
  var season = Season(1)
  for place in 0..frames.size + 2 {
    season = played_until(season, it => it.tick == place * 10 or it.is_over())
    frame = film.frame_at(frames, place) else panic("no picture")
    expect frame.tick == season.tick and frame.scene.depths == season.sand.depths
    expect frame.scene.fences == Season(1).fences
    expect frame.scene.walkers.map(it => (it.id, it.at))
      == season.register.guests.filter(it => it.is_outside()).map(it => (it.id, it.at))
  }

  expect season.is_over()
}
