test "left alone, seasons 1, 5, 7 and 31 win what the owner says that they do" {
  set_time_limit(3m)
  for (number, stars) in [(1, 90), (5, 105), (7, 68), (31, 148)] {
    inn = Untouched(number)
    expect inn.stars() == stars
    expect inn.departures.map(it => it.id).sorted() == List.filled_by(33, id => id)
  }
}
