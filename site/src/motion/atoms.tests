fn atoms_at(density: F32) -> Atoms {
  var rng = random.new(1)
  var atoms = Atoms(100, edit rng)
  atoms.step(0.5, density)
  atoms
}

fn count(atoms: Atoms) -> Size {
  List.filled_by(atoms.squares.size, index => atoms.atom_in(index)).count(atom => atom is not none)
}

test "the density sets how many atoms there are" {
  expect count(atoms_at(0)) == 0
  expect 740 < count(atoms_at(0.5)) < 860
  expect count(atoms_at(1)) == 1600
}

test "every atom is inside its own square" {
  atoms = atoms_at(1)
  for index in 0..1600 {
    expect atoms.atom_in(index).map(at => atoms.square_at(at)) == index
  }
}

test "an atom that's taken away comes back" {
  var atoms = atoms_at(1)
  atoms.take_away(7, 1)
  atoms.step(0.9, 1)
  expect atoms.atom_in(7) is none and count(atoms) == 1599
  atoms.step(0.2, 1)
  expect count(atoms) == 1600
}
