// What the page says about the pond, worked out apart from the views that show it.
import ../pond/pond { Pond }
import ../pond/teams { Team }
import ../rules/beat { Phase }

// Callers whose phases are in the same slot of this many ticks are stacked on the dial.
const slot_ticks = 4

// A caller on the dial. `rank` is his place in his stack, from 0.
pub data Mark { phase: Phase, rank: Size, is_decoy: Bool }

pub data Census { marks: List<Mark>, teams: List<Team>, calling: Size, silent: Size, females: Size }

pub fn Census.of(pond: Pond) -> Census {
  callers = pond.males.filter(male => male.role is :calling).map(male => male.song.phase())
  var marks = List<Mark>()
  for decoy in pond.decoys { add_mark(edit marks, decoy.phase, true) }
  for phase in callers { add_mark(edit marks, phase, false) }
  Census {
    marks,
    teams: teams.find(callers),
    calling: callers.size,
    silent: pond.males.size - callers.size,
    females: pond.females.size,
  }
}

fn add_mark(edit marks: List<Mark>, phase: Phase, is_decoy: Bool) {
  rank = marks.count(mark => mark.phase / slot_ticks == phase / slot_ticks)
  marks.push(Mark { phase, rank, is_decoy })
}
