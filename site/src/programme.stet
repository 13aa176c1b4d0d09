// The tour's islands, and the list of acts, with a hint for each that hasn't been seen.
import browser
import icons { Icon }
import widgets/dialog
import ./art/vignettes
import ./banner { Lettering }
import ./found
import ./playbill
import ./rules/acts { Act }
import ./rules/islands { Island }

// The show stands still while the Programme is open.
pub var is_open = false

live tally = "{found.seen_acts.size} of {Act.all.size} acts"

action start_afresh() {
  skip if running

  is_agreed = await dialog.confirm(
    "Start the Programme afresh?",
    detail: "Every act that you've found and every pennant that you've won will be forgotten. The voyage goes on.",
    accept: "Forget them",
    decline: "Keep them",
    is_destructive: true,
  )
  if is_agreed { found.forget_all() }
}

pub view Programme() {
  <button
    class="ticket programme-button"
    aria-label="Programme, {@tally}"
    on.click={@is_open = true}
  >
    <Icon name={icons.star}/>
    <span><b>"Programme"</b><small>{@tally}</small></span>
  </button>
  if @is_open {
    <dialog.Dialog class="programme" aria-label="The Programme" on.close={@is_open = false}>
      <h2><Lettering words="The Programme"/></h2>
      <p class="keys">
        "Keys 1 to 4 raise the swells, Escape calls off the gloves, the arrow keys move the island, and H hurries a crossing."
      </p>
      <button class="ticket close" aria-label="Close" on.click={@is_open = false}>
        <Icon name={icons.x}/>
      </button>
      <p class="boast">
        "You have won {found.pennants.size} of {Island.all.size} pennants. "
        "Meet an island's booking at sea, and land there. "
        "A performance is judged after three seconds with no act, and you may try again."
      </p>
      <ol class="islands">
        for island in Island.all { <Stop island={island}/> }
      </ol>
      <p class="boast">
        if found.seen_acts.size == Act.all.size {
          "You have seen the whole show. The company would like a lie-down too."
        } else {
          "You have brought about {@tally}. Each kind of passenger has its own rhythm."
        }
      </p>
      <ol class="acts">
        for act in Act.all { <Entry act={act}/> }
      </ol>
      <button class="ticket afresh" on.click={start_afresh()}>"Start afresh"</button>
    </dialog.Dialog>
  }
}

view Stop(island: Island) {
  live is_won = found.pennants.has(island)

  <li class.won={@is_won}>
    <canvas
      key={@is_won}
      aria-hidden="true"
      on.mount={vignettes.paint_island(element, island, @is_won)}
    ></canvas>
    <div>
      <h3>{island.title}</h3>
      <p class="boast">{playbill.request(island)}</p>
      <p class="prize">
        if @is_won { "Pennant won" } else { "No pennant yet" }
      </p>
    </div>
  </li>
}

view Entry(act: Act) {
  <li class.unseen={not found.seen_acts.has(act)}>
    <div class="vignette">
      <canvas aria-hidden="true" on.mount={vignettes.paint(element, act)}></canvas>
    </div>
    <div>
      if found.seen_acts.has(act) {
        <h3><Lettering words={playbill.for_act(act).title} size={0.28}/></h3>
        <p class="boast">{playbill.for_act(act).boast}</p>
      } else {
        <h3>"Still to come"</h3>
        <p class="boast">{playbill.hint(act)}</p>
      }
    </div>
  </li>
}
