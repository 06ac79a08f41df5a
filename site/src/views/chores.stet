// How each door, the well and the road are doing, and how much sweeping the innkeeper has left.
import icons { Icon }
import ../game
import ../rules/broom { full_strength }
import ../rules/grounds { beds_per_door }
import ../rules/places { Place }

pub view Chores() {
  live strength = game.current.broom.strength

  <section class="panel" aria-label="Places to keep clear">
    <ul>
      for index, place in places.all key index { <Chore place={place} is_tired={@strength == 0}/> }
    </ul>
    <div class="broom">
      <span>"Broom"</span>
      <progress aria-label="Broom" value={@strength} max={full_strength}></progress>
      <output aria-live="off">{@strength.with_noun("slab", "slabs")}</output>
    </div>
  </section>
}

view Chore(place: Place, is_tired: Bool) {
  live depth = place.depth(game.current.sand)
  live reading = place.reading(game.current.sand, game.current.fences)

  <li>
    match place {
      :door(door) => <Icon name={icons.door_closed} class={door.name}/>
      :well => <Icon name={icons.droplet} class="water"/>
      :road => <Icon name={icons.route}/>
    }
    <span class="name">
      <b>{place.label()}</b>
      if place is :door(door) {
        <small>
          "{beds_per_door - game.current.register.sleepers(door)} of {beds_per_door} beds free"
        </small>
      }
    </span>
    <span class="cover {@reading.name}">
      <span>{@reading.word}</span>
      <small>"{@depth} deep"</small>
    </span>
    <button
      class="icon"
      aria-label="Sweep: {place.label()}"
      data-tip="Sweep {game.slabs_per_chore} slabs from here"
      aria-disabled={is_tired}
      on.click={game.sweep_place(place)}
    >
      <Icon name={icons.brush_cleaning}/>
    </button>
  </li>
}
