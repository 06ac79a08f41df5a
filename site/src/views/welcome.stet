// What a new player needs to know.
import icons { Icon }
import ../game
import ../kept
import ../left_alone
import ../rules/guest_book { stars_to_be_had }
import ./seasons_kept { SeasonsKept }

pub view Welcome() {
  <section class="panel">
    <h2>"Seven days to keep the inn open"</h2>
    <p>"Guests are coming for a door, a bed and water. So is the sand."</p>
    <div class="to-beat" role="status">
      if left_alone.stars is some(stars) {
        <p>"Left alone, this inn wins {stars} stars of {stars_to_be_had}."</p>
      }
      if kept.best_here is some(best) { <p>"Your best here: {best}."</p> }
    </div>
    <div class="ways-in">
      <button id="open-the-inn" class="primary" on.click={game.play_or_pause()}>
        "Open the inn"
      </button>
      <SeasonsKept/>
    </div>
    <Advice/>
  </section>
}

pub view Advice() {
  <ul>
    <li>
      <Icon name={icons.fence}/>
      <p>
        <b>"Drag a fence"</b>
        " to move it, and "
        <b>"click it"</b>
        " to turn it. It does most across the wind, and nothing edge on."
      </p>
    </li>
    <li class="shelter">
      <Icon name={icons.mountain}/>
      <p>
        "Sand drops in the "
        <b>"blue shelter"</b>
        " behind a fence. That pile will travel when the wind turns."
      </p>
    </li>
    <li class="lanes">
      <Icon name={icons.chevrons_right}/>
      <p>
        "The "
        <b>"arrows"</b>
        " round its ends are fast wind. Aim them at a door, the well or the road."
      </p>
    </li>
    <li>
      <Icon name={icons.brush_cleaning}/>
      <p>
        <b>"Press on sand"</b>
        " to sweep a little. Guests wade through pale sand, but not the deep orange."
      </p>
    </li>
  </ul>
}
