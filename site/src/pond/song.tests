import ../rules/beat { call_ticks, distance, ticks_per_second }
import ../rules/roster { Spot, full_reserve, male_count }
import ./teams

// Callers who stay where they are. Swaying pads would keep changing who's loudest, so that somebody
// would always be on his way to another team.
data Choir { habitat: Habitat, songs: List<Song> }

fn Choir.new(seed: Int) -> Choir {
  var habitat = Habitat(seed), songs = List<Song>()
  for id in 0..male_count {
    habitat.roster.feed(id, full_reserve)
    _ = habitat.roster.take_pad(id, id)
    songs.push(Song {
      singer: id,
      power: 70 + habitat.rng.below(70),
      due: 1 + habitat.rng.below(period),
    })
  }

  Choir { habitat, songs }
}

fn Choir.sing_for(edit self, seconds: Int) {
  for _ in 0..seconds * ticks_per_second {
    @habitat.step()
    for id, edit song in @songs { song.step(copy @habitat.pads[id].root, edit @habitat) }
  }
}

// How many callers overlap a neighbor whom they track.
fn Choir.collisions(self) -> Int {
  @habitat.air.count(call => {
    near = hearing.neighbors(@habitat.air, call.voice, call.at, @habitat.attention).tracked
    phases(near).any(phase => distance(phase, beat.phase_of(call.start)) < call_ticks)
  })
}

fn Choir.team_count(self) -> Int { teams.find(phases(@habitat.air)).size }

// Listening isn't always mutual, so in about one layout in twelve a few frogs go on chasing each
// other around. These five layouts all settle, the fourth only because strides are uneven.
test "a jumble of callers sorts itself into three teams that keep out of each other's way" {
  var choir = Choir(each(1..=5))
  choir.sing_for(2)
  expect choir.collisions() > 6
  choir.sing_for(50)
  expect choir.collisions() == 0 and choir.team_count() == 3
}

test "frogs who track one neighbor make two teams, and those who track four make more than three" {
  var choir = Choir(1)
  choir.habitat.attention = 1
  choir.sing_for(40)
  expect choir.collisions() == 0 and choir.team_count() == 2

  choir.habitat.attention = 4
  choir.sing_for(40)
  expect choir.team_count() > 3
}

// The decoy is the farthest of the three, but it's louder than the second frog.
test "a decoy is tracked as any neighbor is, by how loud it is" {
  var choir = Choir(1)
  for (id, x) in [(1, 100), (2, -120)] {
    choir.habitat.sound(
      choir.habitat.roster.call(id, 0, Spot { x, y: 0 }, 100) else panic("he's fed and seated")
    )
  }

  choir.habitat.sound(Call.of_decoy(0, 0, Spot { x: 0, y: 170 }, 240))
  heard = choir.songs[0].neighbors(Vec2.zero(), choir.habitat)
  expect heard.tracked.map(call => call.voice) == [:male(1), :decoy(0)]
  expect heard.distant.map(call => call.voice) == [:male(2)]
}

// A caller's quality after one call, which a near neighbor's follows by `lag` ticks.
fn quality_after_call(power: Power, lag: Size) -> F32 {
  var habitat = Choir(1).habitat, song = Song { singer: 0, power, due: 1 }
  for _ in 0..period / 2 {
    habitat.step()
    song.step(Vec2.zero(), edit habitat)
    if habitat.now == 1 + lag {
      habitat.sound(Call.of_decoy(0, habitat.now, Spot { x: 100, y: 0 }, 100))
    }
  }

  song.quality()
}

test "a singer is better for being strong, and worse for being called over" {
  expect quality_after_call(130, 16) > quality_after_call(100, 16) > quality_after_call(100, 15)
}

// How many ticks lie between the calls on either side of a phase, counted one by one.
fn silence_around(phase: Phase, calls: [Phase]) -> Int {
  var before = 0, after = 1
  while not calls.has(beat.phase_of(phase - before)) { before += 1 }
  while not calls.has(beat.phase_of(phase + after)) { after += 1 }
  before + after
}

test "before each call he moves toward the longest silence among his loudest neighbors" {
  var choir = Choir(2), moves = 0
  choir.habitat.attention = each(1..=4)
  choir.sing_for(2)
  for _ in 0..10 * period {
    choir.habitat.step()
    for id, edit song in choir.songs {
      (at, own, habitat) = (choir.habitat.pads[id].root, song.phase(), copy choir.habitat)
      is_listening = song.last_call == habitat.now - 108
      aim = song.aim(at, habitat)
      song.step(at, edit choir.habitat)
      if not is_listening {
        expect song.phase() == own
        continue
      }

      others = habitat.air.filter(call => call.voice != :male(id))
      loudest =
        phases(others.sorted_by(call => -hearing.loudness(call, spot_of(at)))[..habitat.attention])
      expect loudest.all(call => silence_around(call, loudest) <= silence_around(aim, loudest))
      expect distance(song.phase(), aim) <= max(distance(own, aim) - 7, 0)
      if song.phase() != own { moves += 1 }
    }
  }

  expect moves > 20
}
