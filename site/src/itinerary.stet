// Says in words where the canoe is bound, what's booked there, and how that stands.
import ./playbill
import ./rules/booking { Standing }
import ./rules/islands { Island }
import ./show

live destination = show.tour.island()
live state = show.tour.booking.standing()

// The understudies keep room for the longest words. Hush Rock, which can't be spoiled, needs less.
pub view Booking() {
  <div class="bookings">
    <div class="booking" role="status">
      <Words island={@destination} state={@state} standing={playbill.standing(show.tour)}/>
    </div>
    for island in Island.all {
      spoiler = islands.request_of(island)?.spoiler else continue
      <div class="booking understudy">
        <Words island={island} state={:spoiled(spoiler)} standing={playbill.complaint(spoiler)}/>
      </div>
    }
  </div>
}

view Words(island: Island, state: Standing, standing: Str) {
  <p><b>{island.title}</b> " " <span class="request">{playbill.request(island)}</span></p>
  <p class="standing" class.met={state == :met} class.spoiled={state is :spoiled(_)}>{standing}</p>
}
