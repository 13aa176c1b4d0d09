// The six islands, in the tour's order, and what each has booked.
import ./acts { Act }

pub table Island | title: Str {
  mount_matinee  | "Mount Matinee"
  good_dog_atoll | "Good Dog Atoll"
  breakfast_bay  | "Breakfast Bay"
  hush_rock      | "Hush Rock"
  plunge_point   | "Plunge Point"
  big_top        | "Big Top"
}

pub type Spoiler = overboard | hen_or_pig | riding

// One performance has to have all of these acts, and none that's of the spoiling kind.
pub data Request { acts: List<Act>, spoiler: Spoiler }

pub const dives: List<Act> = [:hen_overboard, :pig_overboard, :dog_overboard, :coconut_overboard]

// Hush Rock books a moment, and not a performance.
pub table request_of(island: Island) -> Request? {
  :mount_matinee  => Request { acts: [:jumping_coconuts], spoiler: :overboard }
  :good_dog_atoll => Request { acts: [:coconut_on_dog], spoiler: :hen_or_pig }
  :breakfast_bay  => Request { acts: [:hen_on_pig], spoiler: :overboard }
  :hush_rock      => none
  :plunge_point   => Request { acts: dives, spoiler: :riding }
  :big_top        => Request { acts: [:pandemonium], spoiler: :overboard }
}

fn Spoiler.covers(self, act: Act) -> Bool {
  match self {
    :overboard => dives.has(act)
    :riding => act is :hen_on_pig | :dog_on_pig | :coconut_on_dog | :tower
    :hen_or_pig => act is not :spinning_dogs | :jumping_coconuts | :dog_overboard
      | :coconut_overboard | :coconut_on_dog
  }
}

pub fn Island.spoiler_in(self, performance: [Act]) -> Spoiler? {
  claim result == what_spoils(self, performance)

  spoiler = (try request_of(self)).spoiler
  if performance.any(act => spoiler.covers(act)) { spoiler } else { none }
}

pub fn Island.is_pleased_by(self, performance: [Act]) -> Bool {
  claim result == fills_the_bill(self, performance)

  request = request_of(self) else return false
  request.acts.all(act => performance.has(act)) and @spoiler_in(performance) is none
}

// The bookings again, spelled out act by act for the claims.
pub spec fn fills_the_bill(island: Island, acts: [Act]) -> Bool {
  what_spoils(island, acts) is none and match island {
    :mount_matinee => acts.has(:jumping_coconuts)
    :good_dog_atoll => acts.has(:coconut_on_dog)
    :breakfast_bay => acts.has(:hen_on_pig)
    :hush_rock => false
    :plunge_point => acts.has(:hen_overboard)
      and acts.has(:pig_overboard)
      and acts.has(:dog_overboard)
      and acts.has(:coconut_overboard)
    :big_top => acts.has(:pandemonium)
  }
}

pub spec fn what_spoils(island: Island, acts: [Act]) -> Spoiler? {
  is_wet = acts.has(:hen_overboard)
    or acts.has(:pig_overboard)
    or acts.has(:dog_overboard)
    or acts.has(:coconut_overboard)
  is_on_a_pig = acts.has(:hen_on_pig) or acts.has(:dog_on_pig) or acts.has(:tower)
  has_hen_or_pig = is_on_a_pig
    or acts.has(:pandemonium)
    or acts.has(:flying_hens)
    or acts.has(:hen_overboard)
    or acts.has(:sliding_pigs)
    or acts.has(:pig_overboard)
  match island {
    :mount_matinee | :breakfast_bay | :big_top if is_wet => :overboard
    :good_dog_atoll if has_hen_or_pig => :hen_or_pig
    :plunge_point if is_on_a_pig or acts.has(:coconut_on_dog) => :riding
    else => none
  }
}
