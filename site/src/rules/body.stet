// How a passenger tumbles about the deck.
import math { tau }
import random { Rng }
import ./deck
import ./species { Species }
import ./ticks { tick_seconds }
import ./vector { Vector, toward }

const gravity = 1000.0

pub data Body {
  spot: Vector,
  velocity: Vector = Vector {},
  height: F64 = 0.0,
  climb: F64 = 0.0,
  // The way that it last moved, and so the way that it's looking.
  gaze: Vector,
}

pub fn Body.is_airborne(self) -> Bool { @height > 0.0 or @climb > 0.0 }

// What each kind does when its own rhythm comes.
pub fn Body.perform(edit self, species: Species, frenzy: F64, tilt: Vector, edit rng: Rng) {
  match species {
    :hen => @leap(300.0 + 130.0 * frenzy + 150.0 * rng.float(), edit rng)
    :coconut => @leap(440.0 + 170.0 * rng.float(), edit rng)
    :pig => @velocity = (@velocity - tilt.at_most(0.12) * (5200.0 * tick_seconds)).at_most(330.0)
    :dog => {
      @velocity += (@spot.turned(1.35).with_length(210.0) - @velocity) * 0.12
      if rng.chance(0.02) { @leap(370.0, edit rng) }
    }
  }
}

pub fn Body.leap(edit self, climb: F64, edit rng: Rng) {
  @climb = climb
  @velocity = toward(rng.float() * tau) * (80.0 * rng.float())
}

pub fn Body.amble_to(edit self, berth: Vector) {
  way = berth - @spot
  pace = if way.length() > 14.0 { 36.0 } else { 0.0 }
  @velocity += (way.with_length(pace) - @velocity) * 0.08
}

pub fn Body.move(edit self) {
  @spot += @velocity * tick_seconds
  if @velocity.length() > 20.0 { @gaze = @velocity }
  if not @is_airborne() { return }

  @height = max(@height + @climb * tick_seconds, 0.0)
  @climb = if @height == 0.0 { 0.0 } else { @climb - gravity * tick_seconds }
}

pub fn Body.bounce_off_rail(edit self) {
  if @spot.x.abs() > deck.rail.x { @velocity.x = (@velocity.x * 0.6).copysign(-@spot.x) }
  if @spot.y.abs() > deck.rail.y { @velocity.y = (@velocity.y * 0.6).copysign(-@spot.y) }
  @spot = @spot.kept_within(deck.rail)
}
