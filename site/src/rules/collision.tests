// The real gases' figures: the energy for visible light, and the energy to free an electron. The
// claims read theirs from gas.stet, so they can't tell if one is wrong there.
table real_energies(filling: Gas) -> (Energy, Energy) {
  :neon    => (18_700_000, 21_600_000)
  :argon   => (13_100_000, 15_800_000)
  :helium  => (23_000_000, 24_600_000)
  :krypton => (12_100_000, 14_000_000)
}

test "each gas glows at exactly its real energy, and not a millionth of an electronvolt below" {
  filling = each(Gas.all)
  (needed, _) = real_energies(filling)
  expect collide(filling, needed - 1, 50).effect == :bounce
  expect collide(filling, needed, 50) == Impact { effect: :glow, kept: 0, absorbed: needed }
}

test "each gas loses an electron at exactly its real energy, and only glows a millionth below" {
  filling = each(Gas.all)
  (_, needed) = real_energies(filling)
  expect collide(filling, needed - 1, 50).effect == :glow
  expect collide(filling, needed, 50) == Impact { effect: :ionize, kept: 0, absorbed: needed }
}

test "the striker and the freed electron share what's left" {
  expect collide(:argon, 19_800_000, 25)
    == Impact { effect: :ionize, kept: 3_000_000, absorbed: 15_800_000, passed_on: 1_000_000 }
}

test "a bounce costs little, and costs an electron at rest nothing" {
  expect collide(:helium, 10_000_000, 0).kept == 9_843_750
  expect collide(:helium, 0, 100) == Impact { effect: :bounce, kept: 0, absorbed: 0 }
}
