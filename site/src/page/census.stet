// What the page says about the pond, worked out apart from the views that show it.
import ../pond/pond { Pond }
import ../pond/teams { Team }
import ../rules/beat { Phase }

// Callers whose phases are in the same slot of this many ticks are stacked on the dial.
const slot_ticks = 4

// A caller or a decoy on the dial. `rank` is its place in its stack, from 0.
pub data Dot { phase: Phase, rank: Size, is_decoy: Bool }

pub data Census { dots: List<Dot>, teams: List<Team>, calling: Size, silent: Size, females: Size }

pub fn Census.of(pond: Pond) -> Census {
  callers = pond.males.filter(male => male.role is :calling).map(male => male.song.phase())
  var dots = List<Dot>()
  for decoy in pond.decoys { add_dot(edit dots, decoy.phase, true) }
  for phase in callers { add_dot(edit dots, phase, false) }
  Census {
    dots,
    teams: teams.find(callers),
    calling: callers.size,
    silent: pond.males.size - callers.size,
    females: pond.females.size,
  }
}

fn add_dot(edit dots: List<Dot>, phase: Phase, is_decoy: Bool) {
  rank = dots.count(dot => dot.phase / slot_ticks == phase / slot_ticks)
  dots.push(Dot { phase, rank, is_decoy })
}
