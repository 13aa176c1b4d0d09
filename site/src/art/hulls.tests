import ../rules/vector { xy }

test "the outline holds each hull's outer side, and the tip of its prow" {
  for along in -275..=275 by 5 {
    gunwale = xy(F64(along), offset + half_width * (1.0 - (F64(along) / half_length).powi(4)))
    expect gunwale.length() < reach_toward(gunwale)
  }

  tip = xy(half_length + 14.0, offset)
  expect tip.length() < reach_toward(tip)
}

test "dead ahead and abeam, the outline is the edge that a dive is measured from" {
  expect reach_toward(xy(1.0, 0.0)) == deck.side.x
  expect reach_toward(xy(0.0, 1.0)).is_near(deck.side.y, 1e-9)
}
