// A Tuscan circus alphabet. Each letter is a skeleton that's 120 units high, for a broad pen to
// trace. Its heads and feet are where stems end in a forked serif, and its spurs are where a stem
// has a spike at its waist.

pub data Letter { width: F64, skeleton: Text, heads: List<F64>, feet: List<F64>, spurs: List<F64> }

fn letter(
  width: F64,
  skeleton: Str,
  heads: [F64] = [],
  feet: [F64] = [],
  spurs: [F64] = [],
) -> Letter {
  Letter { width, skeleton, heads, feet, spurs }
}

// A letter with a full upright stem on its left.
fn stemmed(
  width: F64,
  rest: Str,
  heads: [F64] = [],
  feet: [F64] = [],
  spurs: [F64] = [],
) -> Letter {
  letter(width, "M0 0V120{rest}", heads: [0.0] + heads, feet: [0.0] + feet, spurs: [0.0] + spurs)
}

pub table letter_for(character: u8) -> Letter? {
  'A'  => letter(46, "M0 120L23 0L46 120M8 86H38", feet: [0, 46])
  'B'  => stemmed(38, "M0 0H16C46 0 46 56 14 56H0M16 56C52 56 52 120 16 120H0")
  'C'  => letter(35, "M39 32C40-12-5-16-5 60S40 130 40 90", spurs: [-5])
  'D'  => stemmed(40, "M0 0H12C56 0 56 120 12 120H0", spurs: [45])
  'E'  => stemmed(35, "M0 0H34L39 22M0 120H34L40 96M0 60H24")
  'F'  => stemmed(32, "M0 0H34L39 22M0 60H24")
  'G'  => letter(38, "M39 28C38-12-5-14-5 60S42 130 42 100V72M28 70H45", spurs: [-5])
  'H'  => stemmed(44, "M44 0V120M0 60H44", heads: [44], feet: [44], spurs: [44])
  'I'  => stemmed(0, "")
  'J'  => letter(30, "M30 0V92C30 130-5 130-5 88", heads: [30], spurs: [30])
  'K'  => stemmed(44, "M43 0L4 68M19 46L44 120", heads: [43], feet: [44])
  'L'  => stemmed(32, "M0 120H32L38 94")
  'M'  => stemmed(70, "M3 0L35 104L67 0M70 0V120", heads: [70], feet: [70], spurs: [70])
  'N'  => stemmed(48, "M2 0L46 120M48 0V120", heads: [48], spurs: [48])
  'O'  => letter(40, "M20 0C-12 0-12 120 20 120S52 0 20 0", spurs: [-4, 44])
  'P'  => stemmed(35, "M0 0H14C50 0 50 68 14 68H0")
  'Q'  => letter(40, "M20 0C-12 0-12 120 20 120S52 0 20 0M20 98Q26 138 46 134", spurs: [-4, 44])
  'R'  => stemmed(44, "M0 0H14C50 0 50 62 14 62H0M20 62L44 120", feet: [44])
  'S'  => letter(32, "M35 26C34-10-3-8-3 28C-3 60 37 54 37 90C37 130-4 130-4 92")
  'T'  => letter(48, "M24 0V120M-6 24L-2 0H50L54 24", feet: [24], spurs: [24])
  'U'  => letter(44, "M0 0V86C0 131 44 131 44 86V0", heads: [0, 44], spurs: [0, 44])
  'V'  => letter(38, "M-4 0L19 120L42 0", heads: [-4, 42])
  'W'  => letter(78, "M0 0L17 120L39 16L61 120L78 0", heads: [0, 78])
  'X'  => letter(44, "M0 0L44 120M44 0L0 120", heads: [0, 44], feet: [0, 44])
  'Y'  => letter(42, "M-2 0L21 68L44 0M21 68V120", heads: [-2, 44], feet: [21])
  'Z'  => letter(36, "M-3 22L1 0H39L-3 120H36L40 96")
  '!'  => letter(-6, "M-3 0V80M-3 114V120", heads: [-3])
  ' '  => letter(-6, "")
  else => none
}
