// Everything that lives in the pond, moved on a tick at a time. Nothing here draws.
import ../rules/beat { period }
import ../rules/roster { male_count }
import ./fireflies { Firefly }
import ./habitat { Attention, Habitat }
import ./males { Male }

pub type Pond {
  pub readonly habitat: Habitat,
  pub readonly males: List<Male>,
  pub readonly fireflies: List<Firefly>,
}

// The same seed always gives the same night.
pub fn Pond.new(seed: Int) -> Pond {
  var habitat = Habitat(seed), males = List<Male>()
  for id in 0..male_count { males.push(Male(id, edit habitat)) }

  // One round is played at once, so that the first picture has ripples in it.
  var pond = Pond { fireflies: fireflies.swarm(edit habitat), habitat, males }
  for _ in 0..period { pond.step() }
  pond
}

pub fn Pond.set_attention(edit self, attention: Attention) { @habitat.attention = attention }

pub fn Pond.step(edit self) {
  @habitat.step()
  @habitat.swimmers = @males.filter(male => male.body.footing is :water).map(male => male.body.at)
  singers = males.singers(@males)
  for edit male in @males { male.step(singers, edit @habitat) }
  fireflies.step(edit @fireflies, edit @males, edit @habitat)
}
