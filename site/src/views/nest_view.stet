import ../art/shell { Shell }
import ../art/straw { Straw }
import ../layout { Place, place_of }
import ../nest { Egg }
import ../numbers { is_prime }
import ../session
import ../turn
import ./breaking { Captured, Cracking }

pub view NestView() {
  eggs = session.game.nest.eggs

  <section class="nest" aria-label="Nest">
    <Straw/>
    <div class="hollow">
      for index, egg in eggs {
        <EggButton egg={egg} place={place_of(index, eggs.size)}/>
      }
    </div>
  </section>
}

view EggButton(egg: Egg, place: Place) {
  <button
    class="plain egg"
    aria-label={if is_prime(egg.number) { "Prime egg {egg.number}" } else { "Egg {egg.number}" }}
    aria-pressed={turn.picked_ids.has(egg.id)}
    aria-disabled={not turn.can_pick_eggs}
    on.click={turn.pick_egg(egg.id)}
    style.left="{place.left}%"
    style.top="{place.top}%"
    style.width="{place.width}%"
    style.height="{place.height}%"
  >
    <span class="tilt" style.rotate="{egg.id * 7 % 15 - 7}deg"><EggPicture egg={egg}/></span>
  </button>
}

view EggPicture(egg: Egg) {
  is_picked = turn.picked_ids.has(egg.id)

  match turn.stage {
    :showing(:cracked(_, _)) if is_picked => <Cracking number={egg.number}/>
    :showing(:captured(_, _)) if is_picked => <Captured
      number={egg.number}
      by={session.game.to_move}
    />
    else => <Shell number={egg.number}/>
  }
}
