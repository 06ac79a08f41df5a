// The guest book.
import ../game
import ../rules/calendar
import ../rules/guest_book { Entry, most_stars }

// While the season runs, the newest remark is at the top. Afterward the book reads from the start.
pub view Book() {
  live is_over = game.phase == :over
  live shown = if @is_over { game.entries } else { game.entries.reversed() }

  <section class="book" aria-label="Guest book" tabindex="0">
    <header>
      <h2>"Guest book"</h2>
      if not @shown.is_empty() {
        <p class="score">"★ {game.stars} of {@shown.size * most_stars}"</p>
      }
    </header>
    if @shown.is_empty() {
      <p class="blank">"No remarks yet. Guests sign as they leave."</p>
    }
    <ol>
      for entry in @shown { <Remark entry={entry}/> }
    </ol>
  </section>
}

view Remark(entry: Entry) {
  <li>
    <blockquote>{entry.remark}</blockquote>
    <p>
      <cite>{entry.name}</cite>
      <span class="stars" role="img" aria-label={entry.stars.with_noun("star", "stars")}>
        {"★".repeat(entry.stars) + "☆".repeat(most_stars - entry.stars)}
      </span>
    </p>
    <small>
      {calendar.label(entry.tick)}
      for grievance in entry.grievances { " · "<b>{grievance.label}</b> }
    </small>
  </li>
}
