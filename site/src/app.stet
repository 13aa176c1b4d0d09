import browser
import widgets/dialog
import ./art/ink
import ./art/masthead
import ./banner { Banner }
import ./controls
import ./found
import ./frames
import ./itinerary
import ./narration
import ./pace
import ./picture { Picture }
import ./programme { Programme }
import ./rules/hands { Hands }
import ./rules/tour { Tour }
import ./rules/voyage { Voyage }
import ./show

// No handler can pass time, and no tick goes behind the hands' backs.
claim never uses Hands.play_tick except [frames.run]
claim never uses Tour.follow except [frames.run]
claim never uses Voyage.advance except [Hands.play_tick]
claim never uses show.play_tick except [pace.play_beat]

// No handler can start the voyage again, or change its chart.
claim never uses show.begin except [frames.run]
claim never uses show.resize except [frames.run]

// Only the show can find an act or win a pennant, and only the player's yes can forget one.
claim never uses found.add_act except [frames.run]
claim never uses found.add_pennant except [show.play_tick]
claim never uses Storage.set except [found.add_act, found.add_pennant, found.forget_all]
claim before found.forget_all() { dialog.confirm returned true }

// No canvas is painted just once, since the browser may wipe it.
claim never uses ink.pen_for except [ink.keep_painted, Picture.refresh]

view Page() {
  <main on.keydown={controls.press_key(event)}>
    <h1 class="sr-only">{masthead.title}</h1>
    <div class="stage">
      <Sea/>
      <Banner/>
    </div>
    <footer>
      <itinerary.Booking/>
      <narration.Navigator/>
      <div class="buttons">
        <controls.Gestures/>
        <div class="box-office">
          <Programme/>
          <controls.Hurry/>
          <controls.Pause/>
        </div>
      </div>
    </footer>
    <dialog.ConfirmDialog/>
  </main>
}

view Sea() {
  <canvas
    class="sea"
    class.can-lift={show.is_over_island}
    class.carrying={show.hands.is_carrying()}
    role="img"
    aria-label={narration.description}
    on.mount={await frames.run(element)}
    on.pointerdown={show.press(event)}
    on.pointermove={show.move(event)}
    on.pointerup={show.lift(event)}
    on.pointercancel={show.cancel(event)}
  ></canvas>
}
