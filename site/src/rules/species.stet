import ./waves { Rhythm }

// The back is how high another can stand on it. The temper is how many seconds of its own rhythm
// make it wild enough to go over the rail.
pub table Species | rhythm: Rhythm | radius: F64 | back: F64 | temper: F64 {
  hen             | :chop          | 14.0        | 27.0      | 3.2
  pig             | :roll          | 28.0        | 46.0      | 4.0
  dog             | :whirl         | 21.0        | 33.0      | 3.4
  coconut         | :knock         | 10.0        | 19.0      | 0.9
}

// No two kinds share a rhythm.
claim every a: Species {
  every b: Species { a == b or a.rhythm != b.rhythm }
}

claim Species.hen.rhythm == :chop and Species.pig.rhythm == :roll
