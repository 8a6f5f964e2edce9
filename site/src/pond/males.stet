// The males. Each calls from a pad until his reserve is spent, and then waits in the water beside a
// good singer until he has eaten enough to call again.
import math { tau }
import shading { Vec2, direction }
import ../rules/beat { period }
import ../rules/roster { MaleId, PadId, full_reserve, male_count }
import ./body { Body }
import ./habitat { Habitat, last_heard, only_affects }
import ./pads { Pad }
import ./shore
import ./song { Song }

const first_callers = 21
const rested_reserve = 54

// A male who's `moving` already holds the pad that he's on his way to. One who's `clasping`
// rides on a female, and goes where she does.
pub type Role = moving | calling | waiting(host: MaleId?) | clasping

// `next_meal` is the tick from which he's hungry again.
pub data Male { id: MaleId, body: Body, song: Song, role: Role, next_meal: Size = 0 }

// What the other frogs can tell of a caller. `followers` counts the silent males beside him.
pub data Singer { id: MaleId, at: Vec2, quality: F32, followers: Int }

pub fn singers(males: [Male]) -> List<Singer> {
  males.filter(male => male.role is :calling).map(male => Singer {
    id: male.id,
    at: male.body.at,
    quality: male.song.quality(),
    followers: males.count(other => other.role == :waiting(male.id)),
  })
}

// The callers begin at random phases, so the teams form while the viewer watches.
pub fn Male.new(id: MaleId, edit habitat: Habitat) -> Male {
  proved require habitat.now == 0 and habitat.roster.pad_of(id) is none and habitat.air.is_empty()
  claim result.is_in_order(id, habitat, 1) and only_affects(:male(id), old habitat, habitat)
  claim habitat.air.is_empty()

  song = Song { singer: id, power: 70 + habitat.rng.below(70), due: 1 + habitat.rng.below(period) }
  heading = habitat.between(0, tau)
  if id < first_callers and habitat.roster.take_pad(id, id) {
    habitat.roster.feed(id, 12 + habitat.rng.below(full_reserve - 11))
    body = Body { at: habitat.pads[id].at, heading, footing: :leaf }
    return Male { id, body, song, role: :calling }
  }

  habitat.roster.feed(id, habitat.rng.below(45))
  at = station(id, habitat.pads[(id - first_callers) * 2].at)
  Male { id, body: Body { at, heading, footing: :water }, song, role: :waiting(none) }
}

// What the roster and the air say of a male agrees with what he's doing. `next` is the first tick
// at which he hasn't yet had his turn.
pub spec fn Male.is_in_order(self, id: Int, habitat: Habitat, next: Int) -> Bool {
  has_pad = habitat.roster.pad_of(@id) is not none
  @id == id and @song.singer == id and match @role {
    :calling => has_pad and @song.is_on_time(habitat, next)
    :moving => has_pad and habitat.roster.reserve_of(@id) > 0
    :waiting(_) | :clasping => not has_pad
  }
}

pub spec fn are_in_order(males: [Male], habitat: Habitat, next: Int) -> Bool {
  males.size == male_count and every id, male in males { male.is_in_order(id, habitat, next) }
}

pub fn step(edit males: [Male], edit habitat: Habitat) {
  spec now = old habitat.now
  proved require are_in_order(males, habitat, habitat.now)
  proved require every id in 0..male_count { habitat.spent_by(id) == 0 }
  claim habitat.now == now and are_in_order(males, habitat, now + 1)
  claim every id in 0..male_count {
    habitat.roster.reserve_of(id) == old habitat.roster.reserve_of(id) - habitat.spent_by(id)
  }

  claim every id: Int {
    last_heard(habitat.air, :decoy(id)) == last_heard(old habitat.air, :decoy(id))
  }

  heard = singers(males)
  for done, edit male in males {
    invariant every id in 0..male_count {
      males[id].is_in_order(id, habitat, if id < done { now + 1 } else { now })
    }

    invariant every id in done..male_count { habitat.spent_by(id) == 0 }

    male.step(heard, edit habitat)
  }
}

pub fn Male.step(edit self, singers: [Singer], edit habitat: Habitat) {
  proved require @is_in_order(@id, habitat, habitat.now) and habitat.spent_by(@id) == 0
  claim @is_in_order(old @id, habitat, habitat.now + 1)
  claim only_affects(:male(@id), old habitat, habitat)
  claim habitat.roster.reserve_of(@id) == old habitat.roster.reserve_of(@id) - habitat.spent_by(@id)

  // A caller listens before each call, from where he sits.
  claim if old @role is :calling { @song.has_heeded_neighbors(old @song, @body.at, old habitat) }

  @body.fly(edit habitat)
  match copy @role {
    :moving => @approach(copy habitat.pads[@pad(habitat)].at, singers, edit habitat)
    :calling => @call(edit habitat)
    :waiting(host) => @wait(host, singers, edit habitat)
    :clasping => {}
  }
}

fn Male.pad(self, habitat: Habitat) -> PadId {
  habitat.roster.pad_of(@id) else panic("he holds a pad while he's moving or calling")
}

// ## Keeping off the callers' pads

pub spec fn keep_off_callers(males: [Male], habitat: Habitat) -> Bool {
  every male in males {
    male.role is :calling or male.body.footing is not :leaf or every other in males {
      other.role is not :calling or not holds_pad_at(other.id, male.body.at, habitat)
    }
  }
}

spec fn holds_pad_at(id: MaleId, place: Vec2, habitat: Habitat) -> Bool {
  habitat.roster.pad_of(id) is some(held)
    and habitat.pads.get(held) is some(pad)
    and (pad.at - place).length() < pad.radius
}

fn pads_of(holders: [MaleId], habitat: Habitat) -> List<Pad> {
  holders.filter_map(id => habitat.pads[try habitat.roster.pad_of(id)])
}

// However well he aimed, a caller's pad may have moved under him, or its holder may have arrived.
pub fn slip_off_callers(edit males: [Male], habitat: Habitat) {
  claim keep_off_callers(males, habitat)

  // A caller isn't disturbed, and nobody's errand or timing changes.
  claim every k, male in males {
    before = old males[k]
    identical(male, before)
      or (before.role is not :calling and identical(male, Male { ..before, body: male.body }))
  }

  occupied = pads_of(males.filter(male => male.role is :calling).map(male => male.id), habitat)
  for edit male in males {
    is_passing = male.role is not :calling and male.body.footing is :leaf
    if is_passing and occupied.any(pad => pad.covers(male.body.at)) { male.body.footing = :water }
  }
}

// ## Calling

fn Male.approach(edit self, perch: Vec2, singers: [Singer], edit habitat: Habitat) {
  claim @role == old @role or @song.phase() == (old @song).aim(perch, old habitat)

  if @body.footing is :air(_) or (perch - @body.at).length() > 2 {
    @body.hop_toward(perch, pads_of(singers.map(singer => singer.id), habitat), edit habitat)
    return
  }

  (@role, @body.footing) = (:calling, :leaf)
  @song.begin(perch, habitat)
}

fn Male.call(edit self, edit habitat: Habitat) {
  proved require @role is :calling and @is_in_order(@id, habitat, habitat.now)

  pad = copy habitat.pads[@pad(habitat)]

  // He sways a little when the pad moves, but he can't be shaken off it.
  lag = @body.at - pad.at
  @body.at = pad.at + lag * min(0.5, 1 / max(lag.length(), 1))
  @song.step(@body.at, edit habitat)
  if not @song.is_between_calls(habitat.now) { return }

  if habitat.roster.reserve_of(@id) == 0 {
    habitat.roster.leave_pad(@id)
    @role = :waiting(none)
    @body.leap_to(shore.keep_afloat(pad.at + direction(@body.heading) * (pad.radius + 4), 3))
  } else if @song.annoyance >= @patience() {
    @find_pad(@song.din_at(@body.at, habitat) * 2 / 3, edit habitat)
  }
}

// How many calls he'll make in an unbearable din. It varies, so that of two males who are too close
// together, one usually leaves and the other gets to stay.
fn Male.patience(self) -> Int { 2 + @id % 3 }

// Sets off for a free pad, if there's one where the din is below `tolerable`. He weighs how quiet
// each one is against how far he'd have to go.
fn Male.find_pad(edit self, tolerable: Int, edit habitat: Habitat) {
  var best: (PadId, F32)? = none
  for id, pad in habitat.pads {
    din = @song.din_at(pad.at, habitat)
    if din >= tolerable or not habitat.roster.is_free(id) { continue }
    cost = F32(din) + (pad.at - @body.at).length() * 300
    if best is none or best is some((_, least)) and cost < least { best = (id, cost) }
  }

  if best is some((pad, _)) and habitat.roster.take_pad(@id, pad) { @role = :moving }
}

// ## Mating

pub fn Male.clasp(edit self, female: Body, edit habitat: Habitat) {
  habitat.roster.leave_pad(@id)
  @role = :clasping
  @body.leap_to(female.at)
}

pub fn Male.ride(edit self, female: Body) {
  if @body.footing is :air(_) { return }
  @body = Body { ..female, at: @body.at.mix(female.at - direction(female.heading) * 0.9, 0.5) }
}

pub fn Male.let_go(edit self) {
  require @role is :clasping

  @role = :waiting(none)
}

// ## Waiting

fn Male.wait(edit self, host: MaleId?, singers: [Singer], edit habitat: Habitat) {
  if singers.first_where(singer => singer.id == host) is some(singer) {
    place = station(@id, singer.at)
    @body.swim_toward(place, 3, 0.13, edit habitat)
    if (place - @body.at).length() <= 3 { _ = @body.face(singer.at, rate: 0.015) }
  } else if @body.footing is not :air(_) {
    @body.glide()
  }

  @body.give_way(habitat)

  // The males take turns to reconsider, so that they don't all rush to the same singer.
  if (habitat.now + @id * 4) % period != 0 { return }
  @role = :waiting(best_host(@body.at, host, singers))
  if habitat.roster.reserve_of(@id) >= rested_reserve {
    @find_pad(song.unbearable_din, edit habitat)
  }
}

// Each male has his own side of a singer to wait on.
fn station(id: MaleId, singer_at: Vec2) -> Vec2 {
  shore.keep_afloat(singer_at + direction(F32(id) * 2.4) * 7.8, 3)
}

// A singer is worth less if he's far away, or if there are rivals beside him already.
fn best_host(at: Vec2, host: MaleId?, singers: [Singer]) -> MaleId? {
  singers.max_by(singer => {
    rivals = singer.followers - (if singer.id == host { 1 } else { 0 })
    singer.quality / F32(1 + rivals) / (1 + (singer.at - at).length() * 0.03)
  })?.id
}
