// Everything that lives in the pond, moved on a tick at a time. Nothing here draws.
import ../rules/beat { period }
import ../rules/roster { male_count }
import ./brood { Young }
import ./females { Female }
import ./fireflies { Firefly }
import ./habitat { Attention, Habitat }
import ./males { Male }

const most_females = 6
const ticks_between_females = 330

pub type Pond {
  pub readonly habitat: Habitat,
  pub readonly males: List<Male>,
  pub readonly females: List<Female> = [],
  pub readonly young: List<Young> = [],
  pub readonly fireflies: List<Firefly>,
}

// The same seed always gives the same night.
pub fn Pond.new(seed: Int) -> Pond {
  var habitat = Habitat(seed), males = List<Male>()
  for id in 0..male_count { males.push(Male(id, edit habitat)) }

  // One round is played at once, so that the first picture has ripples in it.
  var pond = Pond { fireflies: fireflies.swarm(edit habitat), habitat, males }
  for _ in 0..period { pond.step() }
  pond
}

pub fn Pond.set_attention(edit self, attention: Attention) { @habitat.attention = attention }

pub fn Pond.step(edit self) {
  @habitat.step()
  bodies = @males.map(male => male.body) + @females.map(female => female.body)
  @habitat.swimmers = bodies.filter(body => body.footing is :water).map(body => body.at)

  singers = males.singers(@males)
  for edit male in @males { male.step(singers, edit @habitat) }
  fireflies.step(edit @fireflies, edit @males, edit @habitat)
  @step_females()
  brood.step(edit @young, @habitat)
}

fn Pond.step_females(edit self) {
  if @habitat.now % ticks_between_females == 1 and @females.size < most_females {
    @females.push(Female(edit @habitat))
  }

  for edit female in @females { female.step(edit @males, edit @young, edit @habitat) }
  @females.retain(female => not female.is_gone())
}
