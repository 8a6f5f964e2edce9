// The females. Each leaps in from the bank, and visits one clear caller after another until she
// finds one who'll do.
import math { tau }
import shading { Vec2, direction }
import ../rules/beat { Phase, ticks_per_second }
import ../rules/roster { MaleId, Voice }
import ./body { Body }
import ./brood { Young }
import ./ear { Ear }
import ./habitat { Habitat, place_of, spot_of }
import ./males { Male, keep_off_callers }
import ./shore

const visiting_distance: F32 = 8
const visit_ticks = 150
const spawning_ticks = 7 * ticks_per_second

// The chance that a silent male takes a female who has come to the singer whom he waits beside.
const ambush_chance = 0.2
const patience_ticks = 110 * ticks_per_second

// A pair swims to open water at `nest`, and spawns at the tick `until`.
pub data Pairing { mate: MaleId, phase: Phase?, nest: Vec2, until: Size }

// She's `visiting` a caller until the tick when she makes up her mind.
pub type Errand = seeking | visiting(until: Size) | spawning(Pairing) | leaving

pub data Female { body: Body, ear: Ear = Ear(), errand: Errand = :seeking, arrived: Size }

pub fn Female.new(edit habitat: Habitat) -> Female {
  inland = direction(habitat.between(0, tau)) * shore.half_size * 1.5
  var body = Body { at: shore.keep_afloat(inland, -7), heading: 0, footing: :leaf }
  body.leap_to(shore.keep_afloat(inland, 4))
  Female { body, arrived: habitat.now }
}

pub fn Female.is_gone(self) -> Bool { @errand is :leaving and shore.depth(@body.at) < -4 }

// She only leaps as she arrives, and swims from then on.
pub spec fn Female.is_off_the_pads(self) -> Bool {
  @body.footing is :water or (@body.footing is :air(_) and @errand is :seeking)
}

pub fn Female.step(edit self, edit males: [Male], edit young: List<Young>, edit habitat: Habitat) {
  claim if (old self).is_off_the_pads() { @is_off_the_pads() }
  claim if (old self).is_off_the_pads() and keep_off_callers(old males, old habitat) {
    keep_off_callers(males, habitat)
  }

  claim old @errand is :seeking or @ear.bearing is none or @ear.bearing == old @ear.bearing

  @body.fly(edit habitat)
  if @body.footing is :air(_) { return }
  match copy @errand {
    :seeking => @seek(edit habitat)
    :visiting(until) => @visit(until, edit males, edit habitat)
    :spawning(pairing) => @spawn(pairing, edit males[pairing.mate], edit young, edit habitat)
    :leaving => @body.swim_toward(@body.at * 2 + 1, 0, 0.2, edit habitat)
  }
}

// Without a bearing she only drifts.
fn Female.seek(edit self, edit habitat: Habitat) {
  spec here = spot_of(old @body.at)
  claim ear.is_honest(@ear.bearing, old @ear.bearing, here, old habitat)
  claim if (old @ear).is_offered_bearing(here, old habitat) { @ear.bearing is not none }

  @ear.listen(spot_of(@body.at), habitat)
  if @ear.bearing.map(bearing => place_of(bearing.call.at)) is some(goal) {
    @body.swim_toward(goal, 0, 0.15, edit habitat)
    if (goal - @body.at).length() < visiting_distance {
      @errand = :visiting(habitat.now + visit_ticks)
    }
  } else {
    @body.glide()
  }

  @body.give_way(habitat)
  if habitat.now - @arrived > patience_ticks { @errand = :leaving }
}

fn Female.visit(edit self, until: Size, edit males: [Male], edit habitat: Habitat) {
  call = copy @ear.bearing?.call else panic("she doesn't listen for others during a visit")
  _ = @body.face(place_of(call.at))
  @body.glide()
  @body.give_way(habitat)
  if habitat.now < until { return }

  if @ambusher(call.voice, males) is some(id) and habitat.rng.chance(ambush_chance) {
    habitat.tally.silent_males += 1
    @pair_with(edit males[id], edit habitat)
  } else if @choice(call.voice, males, edit habitat) is some(id) {
    habitat.tally.singers += 1
    @pair_with(edit males[id], edit habitat)
  } else {
    if call.voice is :decoy(_) { habitat.tally.fooled += 1 }
    @ear.pass_over()
    @errand = :seeking
  }
}

fn Female.ambusher(self, voice: Voice, males: [Male]) -> MaleId? {
  :male(host) = voice else return none
  males.first_where(
    male => male.role == :waiting(host) and (male.body.at - @body.at).length() < 13
  )?.id
}

// She's likelier to take a good singer, and grows less fussy with each that she turns down.
fn Female.choice(self, voice: Voice, males: [Male], edit habitat: Habitat) -> MaleId? {
  :male(id) = voice else return none
  male = males[id]
  if male.role is not :calling or (male.body.at - @body.at).length() > 12 { return none }

  standard = habitat.between(80, 200) - F32(@ear.passed_over.size) * 20
  if male.song.quality() > standard { id } else { none }
}

fn Female.pair_with(edit self, edit male: Male, edit habitat: Habitat) {
  phase = if male.role is :calling { male.song.phase() } else { none }
  male.clasp(@body, edit habitat)
  nest = habitat.open_water_near(@body.at)
  @errand = :spawning(Pairing { mate: male.id, phase, nest, until: habitat.now + spawning_ticks })
}

fn Female.spawn(
  edit self,
  pairing: Pairing,
  edit mate: Male,
  edit young: List<Young>,
  edit habitat: Habitat,
) {
  if mate.body.footing is not :air(_) { @body.swim_toward(pairing.nest, 2.5, 0.12, edit habitat) }
  mate.ride(@body)
  if habitat.now < pairing.until { return }

  young.append(brood.clutch(@body.at, pairing.phase, edit habitat))
  mate.let_go()
  @errand = :leaving
}
