// The rules and the keys, in a dialog.
import widgets/dialog { Dialog }
import widgets/shortcuts
import ../keys
import ../rules/going { deepest_wade }
import ../rules/guest_book { Grievance, most_stars, stars_to_be_had }
import ../rules/margin { Title }
import ./welcome { Advice }

pub view Help(on.close) {
  <Dialog class="help" aria-label="How to play" on.close={on.close()}>
    <h2 tabindex="-1" autofocus>"How to play"</h2>
    <div class="topics">
      <div>
        <Advice/>
        <h3>"Guests"</h3>
        <p>
          "A guest takes the easiest route to a door with a free bed, and goes to the well in the morning. "
          "Fences stop them, and so does sand that's more than {deepest_wade} slabs deep. "
          "If there's no way, they wait three hours for you to make one."
        </p>
        <p>"Each has {most_stars} stars to give, and takes some off:"</p>
        <ul class="grievances">
          for grievance in Grievance.all { <li>"{grievance.label} {cost_of(grievance)}"</li> }
        </ul>
        <p>"Anyone who gets a bed gives at least one."</p>
        <h3>"The sign"</h3>
        <p>
          "Hang “Next door, please” on a door, and arriving guests make for the others, even if they're already walking up. "
          "They only take that door if they can't reach a free bed elsewhere. Guests who already have a bed take no notice."
        </p>
        <p>
          "The signpost button in a door's row hangs it there or takes it down, and D moves it on to the next door. "
          "It costs nothing, and stays up until you move it."
        </p>
        <AgainstLeftAlone/>
        <h3>"Sweeping by the keys"</h3>
        <p>
          "B takes up the broom, at a guest who's calling for help or else at the red door. "
          "The arrows move it, R turns it, S sweeps the way that it points, and Escape puts it down."
        </p>
      </div>
      <shortcuts.Sheet commands={keys.all}/>
    </div>
    <footer><button class="primary" on.click={on.close()}>"Back to the inn"</button></footer>
  </Dialog>
}

view AgainstLeftAlone() {
  <h3>"The inn left alone"</h3>
  <p>
    "Left alone is the same season with the fences where they start, no sweeping and no sign. "
    "Your margin is your guests' stars less those that the same guests gave there. "
    "The guest book shows it for each guest, and its heading for all who have signed."
  </p>
  <p>
    "Your title goes by the margin, as a share of the stars that the inn left alone fell short of {stars_to_be_had}:"
  </p>
  <ul class="titles">
    for title in Title.all { <li><b>{title.words}</b>" for {what_earns(title)}"</li> }
  </ul>
  <p>
    "At the ending, the “Left alone” switch or the L key shows that inn in the time-lapse. "
    "“Seasons kept” lists your best in each season that you've finished, and choosing one plays it again."
  </p>
}

fn what_earns(title: Title) -> Str {
  match title {
    :chimney => "doing worse"
    :shovel => "less than a quarter"
    :rustic => "a quarter"
    :detour => "half"
    :jewel => "three quarters"
  }
}

// Nobody gives up on water until they've waited for three hours, and they mind that too.
fn cost_of(grievance: Grievance) -> Text {
  if grievance != :thirsty { return "−{grievance.stars}" }
  "−{grievance.stars + Grievance.kept_waiting.stars}, counting the wait"
}
