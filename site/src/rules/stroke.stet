// Reads a rhythm from the way that a hand moves through the water.
import ./ticks { seconds }
import ./vector { Vector, turn_between, xy }
import ./waves { Rhythm }

// The hand is measured in steps that are long enough to smooth out its tremble.
const shortest_step = 12.0
const briefest_step = 3

// A hand that takes more ticks than this over a step is at rest.
const resting = 24

// A hand makes a chop if it's faster than this, or if it doubles back twice within these ticks.
const chop_pace = 540.0
const chop_beat = 20

// A turn that's sharper than this, in radians, is doubling back and not curving.
const hairpin = 1.7

// A hand makes a whirl if it curves by more radians a second than this.
const whirl_turning = 2.6

const wake_ticks = 26

pub type Stroke {
  pub position: Vector,
  pub readonly wake: List<Vector> = [],
  // How far the hand moves for each unit of sea, east and south.
  scale: Vector,
  step_start: Vector,
  step_ticks: Int = 0,
  direction: F64? = none,
  pace: F64 = 0.0,
  turning: F64 = 0.0,
  ticks_since_hairpin: Int = chop_beat,
  is_scribbling: Bool = false,
  rhythm: Rhythm = :knock,
  work: Map<Rhythm, Int> = Map(),
  has_raised: Bool = false,
}

pub fn Stroke.new(position: Vector, scale: Vector = xy(1.0, 1.0)) -> Stroke {
  Stroke { position, scale, step_start: position }
}

// How many ticks of a rhythm it takes to raise each swell.
table effort(rhythm: Rhythm) -> Int {
  :roll  => 30
  :whirl => 21
  else   => 15
}

// Returns the swell that this tick raises, if any.
pub fn Stroke.advance(edit self) -> Rhythm? {
  @wake.push(@position)
  if @wake.size > wake_ticks { _ = @wake.remove(0) }
  @step_ticks += 1
  @ticks_since_hairpin += 1
  if @step_ticks >= briefest_step and @has_stepped() { @measure_step() }
  if @direction is none or @step_ticks > resting { return none }

  // A hand that wavers between rhythms raises the one that it first puts enough work into.
  work = (@work.get(@rhythm) else 0) + 1
  @work[@rhythm] = work
  if work < effort(@rhythm) { return none }
  @work = Map()
  @has_raised = true
  @rhythm
}

// A stroke that was too short to raise a swell raises one as it ends. A tap is a knock.
pub fn Stroke.parting_swell(self) -> Rhythm? {
  claim (result is none) == @has_raised

  if @has_raised { return none }
  if @direction is none and @has_stepped() { :chop } else { @rhythm }
}

fn Stroke.step(self) -> Vector {
  way = @position - @step_start
  xy(way.x * @scale.x, way.y * @scale.y)
}

fn Stroke.has_stepped(self) -> Bool { @step().length() >= shortest_step }

fn Stroke.measure_step(edit self) {
  step = @step()
  time = seconds(@step_ticks)
  if @direction is some(before) {
    @pace += (step.length() / time - @pace) * 0.35
    @measure_turn(turn_between(before, step.angle()), time)
  } else {
    @pace = step.length() / time
  }

  @direction = step.angle()
  @step_start = @position
  @step_ticks = 0
  @rhythm = @measured_rhythm()
}

fn Stroke.measure_turn(edit self, turn: F64, time: F64) {
  if turn.abs() > hairpin {
    @is_scribbling = @ticks_since_hairpin < chop_beat
    @ticks_since_hairpin = 0
    @turning = 0.0
  } else {
    @turning += (turn / time - @turning) * min(time * 3.5, 1.0)
  }
}

fn Stroke.measured_rhythm(self) -> Rhythm {
  if @is_scribbling and @ticks_since_hairpin < chop_beat { return :chop }
  if @turning.abs() > whirl_turning { return :whirl }
  if @pace > chop_pace { :chop } else { :roll }
}
