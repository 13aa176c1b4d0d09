// The navigator is told nothing but what the hull feels like, a tick at a time. This file knows of
// no island and no sea.
import ./bearing { Bearing, gap }
import ./feeling { Feeling }

pub const sure = 1200

// The arm rises at `sure`, and comes down below this.
const doubtful = 1000

// An echo agrees with the hunch if it's within six degrees.
const tolerance = 60

const agreement_gain = 4
const contradiction_cost = 20
const confusion_cost = 1

pub type Certainty = Int where 0 <= it <= sure

pub type Navigator {
  hunch: Bearing = 0,
  pub readonly certainty: Certainty = 0,
  is_pointing: Bool = false,
}
  claim if @is_pointing { @certainty >= doubtful } else { @certainty < sure }

pub fn Navigator.new() -> Navigator { Navigator {} }

// Where the arm points, if it's raised.
pub fn Navigator.answer(self) -> Bearing? {
  if @is_pointing { @hunch } else { none }
}

pub fn Navigator.after(self, feeling: Feeling) -> Navigator {
  // Confusion can only delay. It never raises the arm, moves it or adds to the certainty.
  claim if feeling is not :echo(_) {
    result.certainty <= @certainty and (result.answer() is none or result.answer() == @answer())
  }

  // The arm only rises on an echo, and then points within six degrees of it.
  claim if @answer() is none and result.answer() is some(answer) {
    feeling is :echo(from) and gap(answer, from) <= 60
  }

  match feeling {
    :slack => self
    :confusion => @believing(@hunch, @certainty - confusion_cost)
    :echo(from) if gap(@hunch, from) <= tolerance => {
      @believing(bearing.nudged(@hunch, from), @certainty + agreement_gain)
    }
    :echo(from) if @certainty <= contradiction_cost => @believing(from, 0)
    :echo(_) => @believing(@hunch, @certainty - contradiction_cost)
  }
}

fn Navigator.believing(self, hunch: Bearing, certainty: Int) -> Navigator {
  needed = if @is_pointing { doubtful } else { sure }
  Navigator { hunch, certainty: certainty.clamp(0, sure), is_pointing: certainty >= needed }
}

spec fn after_all(navigator: Navigator, feelings: [Feeling]) -> Navigator {
  first = feelings.first() else return navigator
  after_all(navigator.after(first), feelings[1..])
}

// Whatever the navigator believed before, 360 true echoes in a settled sea (nine seconds' worth)
// raise the arm, and it points exactly along them.
pub proof fn a_settled_sea_gives_the_right_answer(
  navigator: Navigator,
  feelings: [Feeling],
  truth: Bearing,
) {
  require feelings.all(feeling => feeling == :slack or feeling == :echo(truth))
  require feelings.count(feeling => feeling == :echo(truth)) >= 360
  claim after_all(navigator, feelings).answer() == truth

  converges(navigator, feelings, truth)
}

// There's no shortcut: whatever else is felt, a first answer takes at least 300 echoes.
pub proof fn nothing_hurries_the_answer(feelings: [Feeling]) {
  claim if after_all(Navigator(), feelings).answer() is not none {
    feelings.count(feeling => feeling is :echo(_)) >= 300
  }

  earns_certainty(Navigator(), feelings)
}

// The most true echoes that it can still take to point at the truth.
spec fn echoes_needed(navigator: Navigator, truth: Bearing) -> Int {
  error = gap(navigator.hunch, truth)
  if error <= tolerance {
    max(error, (sure - navigator.certainty).ceil_div(agreement_gain))
  } else {
    max(1, navigator.certainty.ceil_div(contradiction_cost)) + sure / agreement_gain
  }
}

proof fn converges(navigator: Navigator, feelings: [Feeling], truth: Bearing) {
  require feelings.all(feeling => feeling == :slack or feeling == :echo(truth))
  require feelings.count(feeling => feeling == :echo(truth)) >= echoes_needed(navigator, truth)
  claim after_all(navigator, feelings).answer() == truth

  if feelings.size > 0 {
    converges(navigator.after(feelings[0]), feelings[1..], truth)
  }
}

proof fn earns_certainty(navigator: Navigator, feelings: [Feeling]) {
  claim if not navigator.is_pointing and after_all(navigator, feelings).is_pointing {
    navigator.certainty + agreement_gain * feelings.count(feeling => feeling is :echo(_)) >= sure
  }

  if feelings.size > 0 { earns_certainty(navigator.after(feelings[0]), feelings[1..]) }
}
