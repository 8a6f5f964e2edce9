// Everything that lives in the pond, moved on a tick at a time. Nothing here draws.
import shading { Vec2 }
import ../rules/beat { period }
import ../rules/roster { male_count }
import ./brood { Young }
import ./decoys { Decoy }
import ./females { Female }
import ./fireflies { Firefly }
import ./habitat { Attention, Habitat }
import ./males { Male }

const most_decoys = 5
const most_females = 6
const ticks_between_females = 330

pub type Pond {
  pub readonly habitat: Habitat,
  pub readonly males: List<Male>,
  pub readonly females: List<Female> = [],
  pub readonly young: List<Young> = [],
  pub readonly fireflies: List<Firefly>,
  pub readonly decoys: List<Decoy> = [],
  next_decoy_id: Int = 0,
}

// The same seed always gives the same night.
pub fn Pond.new(seed: Int) -> Pond {
  var habitat = Habitat(seed), males = List<Male>()
  for id in 0..male_count { males.push(Male(id, edit habitat)) }

  // One round is played at once, so that the first picture has ripples in it.
  var pond = Pond { fireflies: fireflies.swarm(edit habitat), habitat, males }
  for _ in 0..period { pond.step() }
  pond
}

pub fn Pond.set_attention(edit self, attention: Attention) { @habitat.attention = attention }

pub fn Pond.drop_decoy(edit self, at: Vec2) {
  if @decoys.size == most_decoys { _ = @decoys.remove(0) }
  @decoys.push(Decoy(@next_decoy_id, at, edit @habitat))
  @next_decoy_id += 1
}

pub fn Pond.step(edit self) {
  @habitat.step()
  floats = @decoys.map(decoy => decoy.at)
  bodies = @males.map(male => male.body) + @females.map(female => female.body)
  @habitat.swimmers = bodies.filter(body => body.footing is :water).map(body => body.at) + floats
  for edit decoy in @decoys { decoy.step(floats, edit @habitat) }

  singers = males.singers(@males)
  for edit male in @males { male.step(singers, edit @habitat) }
  fireflies.step(edit @fireflies, edit @males, edit @habitat)
  @step_females()
  brood.step(edit @young, @habitat)
}

fn Pond.step_females(edit self) {
  if @habitat.now % ticks_between_females == 1 and @females.size < most_females {
    @females.push(Female(edit @habitat))
  }

  for edit female in @females { female.step(edit @males, edit @young, edit @habitat) }
  @females.retain(female => not female.is_gone())
}
