// What the ringmaster calls things.
import ./art/alphabet
import ./rules/acts { Act }
import ./rules/islands { Island, Spoiler }
import ./rules/tour { Tour, Verdict }
import ./rules/voyage { Voyage }

// The title is set in circus lettering, between the other two lines.
pub data Bill { lead: Text, title: Text, boast: Text, is_triumph: Bool = false }

fn bill(lead: Str, title: Str, boast: Str) -> Bill { Bill { lead, title, boast } }

pub const invitation =
  bill("Step right up and", "Stir the Sea", "Drag it fast or slow. Drag the island, too.")

const answer = Bill {
  ..bill("Silence, please, for", "One Calm Arm", "No chart. No compass. No peeking."),
  is_triumph: true,
}

fn landfall(tour: Tour) -> Bill {
  Bill {
    ..bill("{tour.island().title}, as indicated", "Landfall!", announcement(tour.verdict)),
    is_triumph: true,
  }
}

table announcement(verdict: Verdict?) -> Str {
  some(:pennant) => "Loud cheers! The pennant is won."
  some(:encore)  => "Cheers again! Its pennant already flies."
  some(:finale)  => "The sixth pennant is won! Grand finale!"
  else           => "A polite wave. No pennant was won."
}

// The bill that hangs in the sky.
pub fn for_voyage(voyage: Voyage, tour: Tour, has_played: Bool) -> Bill? {
  // Nothing takes the banner from an act, and a triumph is billed only when there is one.
  claim if voyage.billing.act_on_banner() is some(act) { result == for_act(act) }
  claim (result == landfall(tour)) == (voyage.billing.is_triumph_up() and voyage.leg is :landed(_))
  claim (result == answer)
    == (voyage.billing.is_triumph_up() and voyage.leg is :at_sea(_) and voyage.arm.lift == 1.0)

  if voyage.billing.act_on_banner() is some(act) { return for_act(act) }
  if voyage.billing.is_triumph_up() and voyage.triumph() is some(triumph) {
    return if triumph == :landfall { landfall(tour) } else { answer }
  }

  // Only the first crossing leaves the foot of the picture clear for the invitation.
  if not has_played and voyage.landfalls > 0 { invitation } else { none }
}

pub fn for_act(act: Act) -> Bill {
  match act {
    :flying_hens =>
      bill("Without a net or a plan", "The Flying Hendinis", "Seven sisters. Not one can fly.")
    :sliding_pigs => bill(
      "Direct from the other rail",
      "The Gliding Hams",
      "All of the grace. None of the brakes.",
    )
    :spinning_dogs =>
      bill("The chase of the century", "The Endless Tail", "They very nearly have it this time.")
    :jumping_coconuts =>
      bill("Untouched by human hand", "The Juggling Nuts", "No juggler was available.")
    :hen_overboard => bill(
      "Madame discovers that she is",
      "Not a Duck",
      "She would like a word with the management.",
    )
    :pig_overboard => bill(
      "The front rows may get wet",
      "The Salt Pork Plunge",
      "Two hundred pounds of pure surprise.",
    )
    :dog_overboard =>
      bill("By popular demand (his own)", "The Old Sea Dog", "He thinks that it was his idea.")
    :coconut_overboard => bill(
      "It sinks! No, it doesn't!",
      "Bob the Unsinkable",
      "The one passenger who never needed a boat.",
    )
    :hen_on_pig =>
      bill("Together at last", "Ham and Eggs", "Neither has been told the name of the act.")
    :dog_on_pig => bill("No saddle! No reins!", "The Bareback Barker", "The pig was not consulted.")
    :coconut_on_dog => bill("Balance and obedience", "The Very Good Boy", "Stay. Stay. Staaay.")
    :tower => bill("The leaning", "Tower of Poultry", "The pecking order, made visible.")
    :pandemonium =>
      bill("The entire company in", "Grand Pandemonium", "The navigator has not opened an eye.")
  }
}

pub table hint(act: Act) -> Str {
  :flying_hens       => "Scribble quickly in the water."
  :sliding_pigs      => "Drag slowly, and keep going."
  :spinning_dogs     => "Stir the sea in circles."
  :jumping_coconuts  => "Tap the water once."
  :hen_overboard     => "Keep a chop going for too long."
  :pig_overboard     => "Roll on, until the rail isn't enough."
  :dog_overboard     => "Whirl until somebody is dizzy."
  :coconut_overboard => "Knock, and keep on knocking."
  :hen_on_pig        => "Start a roll, and then add a chop."
  :dog_on_pig        => "Start a roll, and then add a whirl."
  :coconut_on_dog    => "Knock in the middle of a whirl."
  :tower             => "One hen on a pig is only a start."
  :pandemonium       => "Get all four rhythms going at once."
}

pub table request(island: Island) -> Str {
  :mount_matinee  => "Make the coconuts jump, with nobody overboard."
  :good_dog_atoll => "Get a coconut on a dog, with no hen or pig in any act."
  :breakfast_bay  => "Get a hen on a pig, with nobody overboard."
  :hush_rock      => "Have any act going on just as the arm finishes rising."
  :plunge_point   => "Dunk all four kinds in one performance, with nobody riding."
  :big_top        => "Stir up all four kinds at once, with nobody overboard."
}

pub fn standing(tour: Tour) -> Str {
  match tour.booking.standing() {
    :met => "Booking met"
    :open => if tour.verdict is none { "Booking open" } else { "Booking missed" }
    :spoiled(spoiler) => complaint(spoiler)
  }
}

pub table complaint(spoiler: Spoiler) -> Str {
  :overboard  => "Performance spoiled by someone overboard"
  :hen_or_pig => "Performance spoiled by a hen or a pig"
  :riding     => "Performance spoiled by someone riding"
}

test "no booking gives away an act's title" {
  (island, act) = (each(Island.all), each(Act.all))
  title = for_act(act).title.lower_ascii()
  expect not request(island).lower_ascii().contains(title.strip_prefix("the ") else title)
}

test "the alphabet has every letter of every title" {
  for it in Act.all.map(for_act) + [invitation, answer, landfall(Tour([]))] {
    expect it.title.upper_ascii().bytes.all(letter => alphabet.letter_for(letter) is not none)
  }
}
