// The electric field along the tube, which is what makes the bands.
//
// A cloud of ions pulls electrons in from the cathode's side, so they reach it fast, and light and
// ionize more atoms there. They leave it slow, and cross a dark gap while they speed up again. A
// small lump in the gas grows in this way into a row of bands, each about one glow's worth of
// volts from the next.
import shading { mix, tanh }
import ../rules/plasma { Plasma }
import ../tube/tube { Tube }

// The gas screens a charge, so each slice feels this much of what its neighbor does.
const screening: F32 = 0.6

// How strongly lopsided ions bend the field, and the most that they can, as multiples of its mean.
const ion_pull: F32 = 3.2
const most_ion_pull: F32 = 1.3

// A slice has only a few particles, so they're counted over about this many seconds.
const memory: F32 = 0.5

// `push` is the electronvolts that an electron gains for each unit that it moves toward the anode.
// The crowds are the mean numbers in a slice near here.
pub data Conditions { push: F32 = 0, electron_crowd: F32 = 0, ion_crowd: F32 = 0 }

pub type Field { pub readonly slices: List<Conditions>, electrons: List<F32>, ions: List<F32> }
  claim @electrons.size == @slices.size and @ions.size == @slices.size

pub fn Field.new(slice_count: Size) -> Field {
  nobody = List.filled(slice_count, F32(0))
  Field { slices: List.filled(slice_count, Conditions {}), electrons: nobody, ions: nobody }
}

// Says that no slice pushes an electron either way. That each push is a number is only tested.
pub spec fn Field.is_gone(self) -> Bool {
  every slice in @slices { not (slice.push.abs() > 0) }
}

pub fn Field.step(edit self, plasma: Plasma, tube: Tube, mean_field: F32, seconds: F32) {
  claim if mean_field == 0 { @is_gone() }

  @count_particles(plasma, tube, seconds / memory)
  (electrons, ions) = (surroundings(@electrons), surroundings(@ions))
  pulls = ions.map(near => most_ion_pull * tanh(ion_pull / most_ion_pull * near.lopsidedness()))

  // The ions only share out the transformer's voltage, and can't add to it.
  mean_pull = pulls.sum() / F32(pulls.size)
  for slice, pull in pulls {
    invariant mean_field != 0 or every done in 0..slice { not (@slices[done].push.abs() > 0) }

    @slices[slice] = Conditions {
      push: mean_field * (1 + pull - mean_pull),
      electron_crowd: electrons[slice].crowd(),
      ion_crowd: ions[slice].crowd(),
    }
  }
}

// Moves the remembered counts a `share` of the way to the present ones.
fn Field.count_particles(edit self, plasma: Plasma, tube: Tube, share: F32) {
  for edit count in @electrons { count *= 1 - share }
  for edit count in @ions { count *= 1 - share }
  for electron in plasma.electrons { @electrons[tube.slice_at(electron.at.x)] += share }
  for ion in plasma.ions { @ions[tube.slice_at(ion.at.x)] += share }
}

// The three parts of a weighted mean of the counts around a slice.
type Surroundings { behind: F32 = 0, here: F32, ahead: F32 = 0 }

fn Surroundings.crowd(self) -> F32 { @behind + @here + @ahead }

fn Surroundings.lopsidedness(self) -> F32 { (@ahead - @behind) / (@crowd() + 1) }

// The counts are taken to go on unchanged past each end.
fn surroundings(counts: [F32]) -> List<Surroundings> {
  side_weight = screening / (1 + screening)
  var all = counts.map(count => Surroundings { here: count * (1 - 2 * side_weight) })
  last = counts.size - 1
  var behind = counts[0], ahead = counts[last]
  for index in 0..=last {
    all[index].behind = behind * side_weight
    all[last - index].ahead = ahead * side_weight
    behind = mix(counts[index], behind, screening)
    ahead = mix(counts[last - index], ahead, screening)
  }

  all
}
