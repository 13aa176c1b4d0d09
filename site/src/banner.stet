// The banner that bills whatever is going on.
import browser
import ./art/lettering { Style }
import ./playbill { Bill }
import ./show

// An act takes the title's place in the sky, where it hides nobody who's in the water.
pub view Banner() {
  <div class="banner" aria-live="polite">
    if show.bill is some(bill) { <Placard key={bill.title} bill={bill}/> }
  </div>
  if show.bill is none and not show.has_played {
    <div class="banner low"><Placard bill={playbill.invitation}/></div>
  }
}

view Placard(bill: Bill) {
  <div class="placard">
    <p class="lead">{bill.lead}</p>
    <h2>
      <Lettering words={bill.title} style={if bill.is_triumph { :triumph } else { :headline }}/>
    </h2>
    <p class="boast">{bill.boast}</p>
  </div>
}

// A canvas that the browser has to shrink a long way looks ragged, so small lettering is painted
// small.
pub view Lettering(words: Str, style: Style = :headline, size: F64 = 0.6) {
  <span class="sr-only">{words}</span>
  <canvas
    class="lettering"
    aria-hidden="true"
    on.mount={lettering.paint(element, words, style, size * window.device_pixel_ratio)}
  ></canvas>
}
