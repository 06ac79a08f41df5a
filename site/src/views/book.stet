// The guest book.
import ../game
import ../left_alone
import ../rules/calendar
import ../rules/guest_book { Entry, Grievance, most_stars, stars_for }
import ../rules/margin { of_entry, stay_of }
import ../rules/register { Departure }
import ./margin_badge { Margin }

// While the season runs, the newest remark is at the top. Afterward the book reads from the start.
pub view Book() {
  live is_over = game.phase == :over
  live shown = if @is_over { game.entries } else { game.entries.reversed() }

  <section class="book" aria-label="Guest book" tabindex="0">
    <header>
      <h2>"Guest book"</h2>
      if not @shown.is_empty() {
        <p class="score">"★ {game.stars} of {@shown.size * most_stars}"</p>
        if left_alone.margin is some(stars) {
          <p><span class="sr-only">"Against the inn left alone: "</span><Margin stars={stars}/></p>
        }
      }
    </header>
    if @shown.is_empty() {
      <p class="blank">"No remarks yet. Guests sign as they leave."</p>
    }
    <ol>
      for entry in @shown { <Remark entry={entry}/> }
    </ol>
  </section>
}

view Remark(entry: Entry) {
  <li>
    <blockquote>{entry.remark}</blockquote>
    <p>
      <cite>{entry.name}</cite>
      <Stars count={entry.stars}/>
    </p>
    <small>
      {calendar.label(entry.tick)}
      for grievance in entry.grievances { " · "<b>{grievance.label}</b> }
    </small>
    if left_alone.inn is some(inn) { <LeftAlone entry={entry} alone={inn.departures}/> }
  </li>
}

view LeftAlone(entry: Entry, alone: [Departure]) {
  live stay = stay_of(entry.id, alone)

  <p class="left-alone">
    <span>
      "Left alone: "
      <Stars count={stars_for(@stay)}/>
      if @stay.has_turned_back { " · {Grievance.turned_back.label}" }
    </span>
    <Margin stars={of_entry(entry, alone)}/>
  </p>
}

view Stars(count: Int) {
  <span class="stars" role="img" aria-label={count.with_noun("star", "stars")}>
    {"★".repeat(count) + "☆".repeat(most_stars - count)}
  </span>
}
