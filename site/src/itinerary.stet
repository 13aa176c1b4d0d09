// Says in words where the canoe is bound, what's booked there, and how that stands.
import ./playbill
import ./show

live destination = show.tour.island()
live state = show.tour.booking.standing()

pub view Booking() {
  <div class="booking" role="status">
    <p>
      <b>{@destination.title}</b> " " <span class="request">{playbill.request(@destination)}</span>
    </p>
    <p class="standing" class.met={@state == :met} class.spoiled={@state is :spoiled(_)}>
      {playbill.standing(show.tour)}
    </p>
  </div>
}
