test "two accidents at once are billed in turn, and once each however long they last" {
  var billing = Billing(), banners = List<Act?>()
  for now in 0..600 {
    billing.play_tick([:flying_hens, :tower], now, none, false)
    banners.push(billing.act_on_banner())
  }

  expect banners[..100].all(it => it == :flying_hens) and banners[100..321].all(it => it == :tower)
  expect banners[321..].all(it => it is none)

  billing.play_tick([:tower], 800, none, false)
  expect billing.act_on_banner() == :tower
}

test "an accident that comes afresh, just as its last bill is ending, gets a turn of its own" {
  var billing = Billing(), ticks_billed = 0
  again = each(181, 200, 220, 221)
  for now in 0..600 {
    accidents: List<Act> = if now == 0 or now == again { [:tower] } else { [] }
    billing.play_tick(accidents, now, none, false)
    if now >= again and billing.act_on_banner() == :tower { ticks_billed += 1 }
  }

  expect ticks_billed >= 100
}

test "One Calm Arm loses its turn, shown or not, if the arm sinks or a landfall comes" {
  (change, next) = (each(50, 150), each(none, some(Triumph.landfall)))
  var billing = Billing(), banners = List<(Act?, Bool)>()
  for now in 0..400 {
    accidents: List<Act> = if now == 0 { [:flying_hens, :tower] } else { [] }
    triumph = if now < 10 { none } else if now < change { some(Triumph.calm_arm) } else { next }
    billing.play_tick(accidents, now, triumph, true)
    banners.push((billing.act_on_banner(), billing.is_triumph_up()))
  }

  resumed = max(change, 100) + (if next is none { 0 } else if change < 100 { 101 } else { 100 })
  expect banners[..100].all(it => it == (some(Act.flying_hens), false))
  expect banners[100..resumed].all(it => it == (none, true))
  expect banners[resumed..resumed + 100].all(it => it == (some(Act.tower), false))
}
