// Says in words what the navigator is doing, and what the picture shows.
import browser
import ./art/ink
import ./art/wayfinder
import ./found
import ./rules/bearing { Bearing }
import ./rules/navigator { sure }
import ./rules/voyage { Voyage }
import ./show

live status = status_of(show.voyage)
live percent_sure = show.voyage.navigator.certainty * 100 / sure
pub live description = description_of(show.voyage, found.pennants.size)

const listening = "The navigator feels for the island's echo."
const waiting = "The navigator waits out your uproar."

fn pointing(answer: Bearing) -> Text { "The navigator points {bearing.name(answer)}." }

fn landed(landfalls: Int) -> Text {
  "Landfall! {landfalls.with_noun("island", "islands")} found, eyes shut."
}

// Understudies keep room for these.
const every_line: List<Text> =
  List.filled_by(8, eighth => pointing(450 * eighth)) + [listening, waiting, landed(999)]

fn status_of(voyage: Voyage) -> Text {
  if voyage.leg is :landed(_) { return landed(voyage.landfalls) }
  if voyage.navigator.answer() is some(answer) { return pointing(answer) }
  if voyage.sea.swells.is_empty() { listening } else { waiting }
}

fn description_of(voyage: Voyage, pennants: Int) -> Text {
  heading = bearing.name(bearing.of_angle(voyage.canoe.heading))
  land = bearing.name(bearing.of_angle((voyage.island - voyage.canoe.position).angle()))
  flying = if pennants == 0 { "" } else { ", flying {pennants.with_noun("pennant", "pennants")}" }
  "A crowded double canoe heads {heading}{flying}. The island lies {land}."
}

fn paint_portrait(canvas: HTMLCanvasElement) {
  ink.keep_painted(canvas, 64.0, 64.0, 3.0, wayfinder.draw_portrait)
}

pub view Navigator() {
  <div class="navigator">
    <canvas aria-hidden="true" on.mount={paint_portrait(element)}></canvas>
    <p role="status">{@status}</p>
    <progress aria-label="How sure the navigator is" max="100" value={@percent_sure}></progress>
    for line in every_line { <span class="understudy">{line}</span> }
  </div>
}
