// This year's stops, in the order that the family makes them. Those that they miss come last.
import ../editor
import ../game
import ../map/buildings { Building }
import ../rules/family
import ../rules/places { Place }
import ../wording

pub view Stops() {
  <ol id="stops" aria-label="This year's stops">
    for drop in game.drop_offs { <Stop place={drop.place} clock={drop.clock}/> }
    for place in family.stops(game.year) {
      if not game.drop_offs.any(drop => drop.place == place) { <Stop place={place} clock={none}/> }
    }
  </ol>
}

view Stop(place: Place, clock: Int?) {
  live is_built = game.town.sites.has(place)
  live verb = if @is_built { "Move" } else { "Build" }
  live is_in_hand = editor.tool == :building(place)

  <li>
    <svg viewBox="-34 -58 68 66" aria-hidden="true"><Building place={place}/></svg>
    <div>
      <strong>{place.title}</strong>
      <span class="riders">
        for rider in family.bound_for(place, game.year) {
          <span class="rider rider-{rider.name}">{rider.title}</span>
        }
      </span>
    </div>
    if clock is some(seconds) { <span class="time">{wording.time_of_day(seconds)}</span> }
    <button
      class="small"
      class.ghost={@is_built}
      aria-label="{@verb} {place.title}"
      aria-pressed={@is_in_hand}
      on.click={if @is_in_hand { editor.put_down() } else { editor.pick(:building(place)) }}
    >
      {@verb}
    </button>
  </li>
}
