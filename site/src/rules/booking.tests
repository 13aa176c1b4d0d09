fn Booking.play(edit self, acts: [Act], ticks: Int = 1) {
  for _ in 0..ticks { @play_tick(acts, false, false) }
}

test "a performance is judged on the 180th tick with no act, and not before" {
  var booking = Booking(:mount_matinee)
  booking.play([], ticks: each(0, 100, 179, 180))
  booking.play([:jumping_coconuts])
  booking.play([], ticks: 179)
  expect booking.standing() == :open
  booking.play([])
  expect booking.standing() == :met
}

test "a dive spoils the performance that it's part of, and not the one before or after" {
  (gap, expected) = each((179, Standing.open), (180, Standing.met))
  (first, second) =
    each((Act.jumping_coconuts, Act.dog_overboard), (Act.dog_overboard, Act.jumping_coconuts))
  var booking = Booking(:mount_matinee)
  booking.play([first])
  booking.play([], ticks: gap)
  booking.play([second])
  if gap == 179 { expect booking.standing() == :spoiled(:overboard) }
  booking.play([], ticks: 180)
  expect booking.standing() == expected
}

test "the landfall ends a performance, and its own tick counts either way" {
  var late = Booking(:big_top), wet = Booking(:big_top)
  late.play_tick([:pandemonium], false, true)
  wet.play([:pandemonium])
  wet.play_tick([:hen_overboard], false, true)
  expect late.is_met and not wet.is_met
}

test "four dives please Plunge Point only if they're in one performance" {
  gap = each(179, 180)
  var booking = Booking(:plunge_point)
  booking.play([:hen_overboard, :pig_overboard, :dog_overboard])
  booking.play([], ticks: gap)
  booking.play_tick([:coconut_overboard], false, true)
  expect booking.is_met == (gap == 179)
}

test "only an act at the very tick when the arm has risen pleases Hush Rock, and no other island" {
  (island, act) = (each(Island.all), each(Act.all))
  var booking = Booking(island)
  booking.play([act])
  booking.play_tick([], true, false)
  booking.play([act])
  expect not booking.is_met
  booking.play_tick([act], true, false)
  expect booking.is_met == (island == :hush_rock)
}

// The rest is a plain model of README.md's table of bookings, which goes by the acts' names.
fn is_named(act: Act, words: [Str]) -> Bool { words.any(word => act.name.contains(word)) }

pub fn model_spoiler(island: Island, acts: [Act]) -> Spoiler? {
  match island {
    :mount_matinee | :breakfast_bay | :big_top if acts.any(it => is_named(it, ["overboard"])) =>
      :overboard
    :good_dog_atoll if acts.any(it => is_named(it, ["hen", "pig", "tower", "pandemonium"])) =>
      :hen_or_pig
    :plunge_point if acts.any(it => is_named(it, ["_on_", "tower"])) => :riding
    else => none
  }
}

pub fn model_is_pleased(island: Island, acts: [Act]) -> Bool {
  model_spoiler(island, acts) is none and match island {
    :mount_matinee => acts.has(:jumping_coconuts)
    :good_dog_atoll => acts.has(:coconut_on_dog)
    :breakfast_bay => acts.has(:hen_on_pig)
    :hush_rock => false
    :plunge_point => Set.of(acts.filter(it => is_named(it, ["overboard"]))).size == 4
    :big_top => acts.has(:pandemonium)
  }
}

test "at each island, each of the 8,192 sets of acts is judged as a plain model says" {
  set_time_limit(120s)
  island = each(Island.all)
  for bits in 0..8192 {
    acts = Act.all.filter(act => (bits >> Int(act)) % 2 == 1)
    var booking = Booking(island)
    for act in acts { booking.play([act, act]) }
    expect booking.standing()
      == (model_spoiler(island, acts).map(it => Standing.spoiled(it)) else :open)
    booking.play_tick([], false, true)
    expect booking.is_met == model_is_pleased(island, acts)
  }
}
