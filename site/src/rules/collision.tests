test "neon glows at exactly 18.7 eV, and not a millionth below" {
  expect collide(:neon, 18_699_999, 50).effect == :bounce
  expect collide(:neon, 18_700_000, 50) == Impact { effect: :glow, kept: 0, absorbed: 18_700_000 }
}

test "neon loses an electron at exactly 21.6 eV, and only glows a millionth below" {
  expect collide(:neon, 21_599_999, 50).effect == :glow
  expect collide(:neon, 21_600_000, 50) == Impact { effect: :ionize, kept: 0, absorbed: 21_600_000 }
}

test "the striker and the freed electron share what's left" {
  expect collide(:argon, 19_800_000, 25)
    == Impact { effect: :ionize, kept: 3_000_000, absorbed: 15_800_000, passed_on: 1_000_000 }
}

test "a bounce costs little, and costs an electron at rest nothing" {
  expect collide(:helium, 10_000_000, 0).kept == 9_843_750
  expect collide(:helium, 0, 100) == Impact { effect: :bounce, kept: 0, absorbed: 0 }
}
