// Everything that lives in the pond, moved on a tick at a time. Nothing here draws.
import shading { Vec2 }
import ../rules/beat { period }
import ../rules/roster { full_reserve, male_count }
import ./brood { Young }
import ./decoys { Decoy }
import ./females { Female }
import ./fireflies { Firefly }
import ./habitat { Attention, Habitat, last_heard }
import ./hand { Frog, Hand }
import ./males { Male }
import ./shore

const most_decoys = 5
const most_females = 6
const ticks_between_females = 330

// How near the viewer has to point to a frog or a decoy.
pub const reach: F32 = 4.2

pub type Pond {
  pub readonly habitat: Habitat,
  pub readonly males: List<Male>,
  pub readonly females: List<Female> = [],
  pub readonly young: List<Young> = [],
  pub readonly fireflies: List<Firefly>,
  pub readonly decoys: List<Decoy> = [],
  pub readonly hand: Hand? = none,
  next_decoy_id: Int = 0,
}
  // A male holds a pad just while he's calling from it or on his way to it.
  claim every male in @males {
    (@habitat.roster.pad_of(male.id) is not none) == (male.role is :calling | :moving)
  }

  // A caller never drops out of hearing between two calls, however late the second is.
  claim every male in @males {
    if male.role is :calling and male.song.last_call is some(start) {
      last_heard(@habitat.air, :male(male.id)) == start
    }
  }

  // Those two follow from this.
  claim males.are_in_order(@males, @habitat, @habitat.now + 1)

  // No passing male sits on a pad where another is calling, and no female sits on any pad.
  claim males.keep_off_callers(@males, @habitat)
  claim every female in @females { female.is_off_the_pads() }

  // A decoy calls at its own moment in every round, and its voice is one that nobody else has had.
  claim decoys.are_in_order(@decoys, @habitat, @habitat.now + 1)
  claim every decoy in @decoys { decoy.id < @next_decoy_id }
  claim every id: Int {
    id < @next_decoy_id or last_heard(@habitat.air, :decoy(id)) is none
  }

  // The hand never holds a decoy that has gone, so it can't be said to drag or wind one.
  claim if @hand is some(hand) and hand.grip is :decoy(id) { @decoys.any(decoy => decoy.id == id) }

  // Nothing but letting go changes a decoy's moment.
  claim every method except [release] { @keeps_moments_of(old self) }

  // Nothing that the viewer does feeds a male, unseats him or silences a call.
  claim every method except [step, step_females] {
    identical(@habitat.roster, old @habitat.roster)
      and @habitat.air == old @habitat.air
      and @habitat.recent == old @habitat.recent
  }

  // A press stays on the frog that it began on, wherever the frog or the hand goes.
  claim every method except [press, take_hold] { @hand is none or @hand?.frog == old @hand?.frog }

pub spec fn Pond.keeps_moments_of(self, before: Pond) -> Bool {
  every decoy in @decoys {
    every earlier in before.decoys { decoy.id != earlier.id or decoy.phase == earlier.phase }
  }
}

// The same seed always gives the same night.
pub fn Pond.new(seed: Int) -> Pond {
  var habitat = Habitat(seed), males = List<Male>()
  for id in 0..male_count {
    invariant habitat.now == 0 and habitat.air.is_empty() and males.size == id

    // Those who have been made are ready for the first tick.
    invariant every earlier, male in males { male.is_in_order(earlier, habitat, 1) }

    // Those still to be made hold no pad.
    invariant every later in id..male_count { habitat.roster.pad_of(later) is none }

    males.push(Male(id, edit habitat))
  }

  // One round is played at once, so that the first picture has ripples in it.
  var pond = Pond { fireflies: fireflies.swarm(edit habitat), habitat, males }
  for _ in 0..period { pond.step() }
  pond
}

// ## What the viewer can do

pub fn Pond.set_attention(edit self, attention: Attention) { @habitat.attention = attention }

pub fn Pond.drop_decoy(edit self, at: Vec2) {
  if @decoys.size == most_decoys {
    oldest = @decoys.remove(0)
    if @hand?.grip == some(:decoy(oldest.id)) { @hand = none }
  }

  @decoys.push(Decoy(@next_decoy_id, at, edit @habitat))
  @next_decoy_id += 1
}

// Drops a decoy beside the best of the singers who haven't got one near them already.
pub fn Pond.pester_best_singer(edit self) {
  best = males.singers(@males)
    .filter(singer => @decoys.all(decoy => (decoy.at - singer.at).length() > 18))
    .max_by(singer => singer.quality)
  @drop_decoy(@habitat.open_water_near(best?.at else Vec2.zero()))
}

pub fn Pond.clear_decoys(edit self) {
  @decoys.clear()
  if @hand?.grip is some(:decoy(_)) { @hand = none }
}

// The nearest frog that's within reach, unless a decoy is nearer.
pub fn Pond.frog_at(self, place: Vec2) -> Frog? {
  var all = List<(Vec2, Frog?)>()
  for male in @males { all.push((male.body.at, Frog.male(male.id))) }
  for female in @females { all.push((female.body.at, Frog.female(female.arrived))) }
  for decoy in @decoys { all.push((decoy.at, none)) }
  (at, nearest) = try all.min_by(((at, _)) => (at - place).length())
  if (at - place).length() < reach { nearest } else { none }
}

// The hand of a press that begins here.
pub fn Pond.hand_at(self, at: Vec2) -> Hand { Hand(at, @habitat.pads, @decoys, frog: @frog_at(at)) }

// Any decoy that the hand holds is in this pond.
pub spec fn Pond.has_grip_of(self, hand: Hand) -> Bool {
  if hand.grip is :decoy(id) { @decoys.any(decoy => decoy.id == id) }
}

// The press may have begun a while ago, so long as the pond has stood still since.
pub fn Pond.take_hold(edit self, hand: Hand) {
  proved require @has_grip_of(hand)
  claim identical(@hand, some(hand))

  @hand = hand
}

pub fn Pond.press(edit self, at: Vec2) {
  claim @hand is some(hand) and hand.frog == old @frog_at(at)

  @take_hold(@hand_at(at))
}

pub fn Pond.move_hand(edit self, at: Vec2, is_drag: Bool = false) {
  if edit @hand is some(hand) { hand.move_to(at, is_drag) }
}

// The decoy that letting go would wind.
pub fn Pond.winding(self) -> read Decoy? {
  :winding(id) = try @hand?.activity() else return none
  @decoys.first_where(decoy => decoy.id == id)
}

// This has a 20 of its own, so that a slip in the hand's would be noticed.
pub spec fn Pond.is_holding(self, id: Int) -> Bool {
  @hand is some(hand) and hand.grip == :decoy(id) and hand.ticks >= 20 and not hand.has_strayed
}

// A tap on open water drops a decoy. A tap on a decoy takes it out, and a hold winds it.
pub fn Pond.release(edit self) {
  // A tap on a frog never drops a decoy.
  claim if old @hand?.frog is not none {
    every decoy in @decoys { (old @decoys).any(earlier => earlier.id == decoy.id) }
  }

  // The decoy that was held takes the moment of the next tick, and any other keeps its own.
  claim every decoy in @decoys {
    every earlier in old @decoys {
      decoy.id != earlier.id
        or decoy.phase
          == (if old @is_holding(decoy.id) { (@habitat.now + 1) % 120 } else { earlier.phase })
    }
  }

  // Winding takes no decoy out and drops none. It moves none, and leaves the others as they were.
  claim every id: Int {
    if old @is_holding(id) {
      @decoys.size == old @decoys.size and every k, decoy in @decoys {
        before = old @decoys[k]
        decoy.id == before.id
          and identical(decoy.at, before.at)
          and (decoy.id == id or identical(decoy, before))
      }
    }
  }

  hand = @hand.take() else return
  for edit decoy in @decoys {
    if hand.activity() == :winding(decoy.id) { decoy.wind(@habitat.now) }
  }

  if not hand.is_tap() { return }
  match hand.grip {
    :nothing => if hand.frog is none and shore.is_water(hand.at) { @drop_decoy(hand.at) }
    :decoy(id) => @decoys.retain(decoy => decoy.id != id)
    :pad(_) => {}
  }
}

pub fn Pond.cancel_press(edit self) { @hand = none }

// The same pond, with any press canceled.
pub spec fn Pond.without_press(self) -> Pond { Pond { ..self, hand: none } }

// ## Time passing

pub fn Pond.step(edit self) {
  claim @habitat.now == old @habitat.now + 1

  // Each decoy calls just when its moment comes, whether or not it's held.
  claim every decoy in @decoys {
    (last_heard(@habitat.air, :decoy(decoy.id)) == @habitat.now)
      == (@habitat.now % 120 == decoy.phase)
  }

  // A reserve goes down only by a call that's heard, and up only by a firefly that's swallowed.
  claim every id in 0..male_count {
    left = old @habitat.roster.reserve_of(id) - @habitat.spent_by(id)
    food = fireflies.food_for(id, old @fireflies, @habitat.now)
    @habitat.roster.reserve_of(id) == min(left + food, full_reserve)
  }

  if edit @hand is some(hand) { hand.step(edit @habitat.pads, edit @decoys) }
  @habitat.step()
  floats = @decoys.map(decoy => decoy.at)
  bodies = @males.map(male => male.body) + @females.map(female => female.body)
  @habitat.swimmers = bodies.filter(body => body.footing is :water).map(body => body.at) + floats
  decoys.step(edit @decoys, floats, edit @habitat)
  males.step(edit @males, edit @habitat)
  fireflies.step(edit @fireflies, edit @males, edit @habitat)
  males.slip_off_callers(edit @males, @habitat)
  @step_females()
  brood.step(edit @young, @habitat)
}

fn Pond.step_females(edit self) {
  claim @habitat.now == old @habitat.now and @habitat.air == old @habitat.air
  claim every id in 0..male_count {
    @habitat.roster.reserve_of(id) == old @habitat.roster.reserve_of(id)
  }

  if @habitat.now % ticks_between_females == 1 and @females.size < most_females {
    @females.push(Female(edit @habitat))
  }

  for edit female in @females {
    invariant males.are_in_order(@males, @habitat, @habitat.now + 1)

    female.step(edit @males, edit @young, edit @habitat)
  }

  @females.retain(female => not female.is_gone())
}
