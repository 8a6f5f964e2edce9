// Finds the teams in a chorus. The frogs know nothing of these, which are only for the viewer.
import ../rules/beat { Phase, distance }

// Callers are teammates if they're within this many ticks of the team's phase.
const spread = 7
const smallest_team = 2

pub data Team { phase: Phase, size: Size }

// Takes the largest team first, and then the largest of those who are left. They're returned in the
// order that they call.
pub fn find(callers: [Phase]) -> List<Team> {
  var rest: List<Phase> = callers, teams = List<Team>()
  loop {
    team = rest
        .map(phase => Team { phase, size: rest.count(other => distance(phase, other) <= spread) })
        .max_by(team => team.size)
      else break
    if team.size < smallest_team { break }
    teams.push(team)

    // Stragglers who overlap this team aren't a team of their own.
    rest.retain(other => distance(team.phase, other) > 2 * spread)
  }

  teams.sorted_by(team => team.phase)
}
