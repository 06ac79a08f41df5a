// How each door, the well and the road are doing, where the sign hangs, and how much sweeping the
// innkeeper has left.
import icons { Icon }
import ../game
import ../moves
import ../rules/broom { full_strength }
import ../rules/grounds { Door, beds_per_door }
import ../rules/places { Place }

pub view Chores() {
  live strength = game.current.broom.strength

  <section class="panel" aria-label="Places to keep clear">
    <ul>
      for index, place in places.all key index { <Chore place={place} is_tired={@strength == 0}/> }
    </ul>
    <div class="broom">
      <span>"Broom"</span>
      <progress aria-label="Broom" value={@strength} max={full_strength}></progress>
      <output aria-live="off">{@strength.with_noun("slab", "slabs")}</output>
    </div>
    <p id="sign-place" class="sr-only" aria-live="polite" aria-atomic="true">
      match game.sign {
        some(door) => "The sign is on the {door.label.lower_ascii()}."
        none => "The sign is down."
      }
    </p>
  </section>
}

view Chore(place: Place, is_tired: Bool) {
  live reading = place.reading(game.current.sand.depths, game.current.fences)

  <li class.door={place is :door(_)}>
    match place {
      :door(door) => <Icon name={icons.door_closed} class={door.name}/>
      :well => <Icon name={icons.droplet} class="water"/>
      :road => <Icon name={icons.route}/>
    }
    <span class="name">
      <b>{place.label()}</b>
      if place is :door(door) {
        <small>
          "{beds_per_door - game.current.register.sleepers(door)} of {beds_per_door} beds free"
        </small>
        if game.sign == door { <small class="sign">"Sign is here"</small> }
      }
    </span>
    if place is :door(door) { <SignButton door={door}/> }
    <span class="cover {@reading.cover.name}">
      <span>{@reading.cover.word}</span>
      <small>"{@reading.depth} deep"</small>
    </span>
    <button
      class="icon"
      aria-label="Sweep: {place.label()}"
      data-tip="Sweep {moves.slabs_per_chore} slabs from here"
      aria-disabled={is_tired}
      on.click={moves.sweep_place(place)}
    >
      <Icon name={icons.brush_cleaning}/>
    </button>
  </li>
}

view SignButton(door: Door) {
  <button
    class="icon"
    aria-label="Sign: {door.label}"
    aria-pressed={game.sign == door}
    data-tip="Hang “Next door, please” here, or take it down"
    on.click={moves.toggle_sign(door)}
  >
    <Icon name={icons.signpost}/>
  </button>
}
