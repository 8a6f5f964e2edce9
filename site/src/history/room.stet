// Whether a call had room. The frogs know nothing of this measure, which is only for the viewer.
import ../rules/hearing
import ../rules/roster { Call }

// In tenths of a unit, as the places of calls are.
const elbow_room = 250

// This has numbers of its own, so that a slip in the code's would be noticed.
pub spec fn is_crowded(call: Call, calls: [Call]) -> Bool {
  any other in calls {
    (across, down) = (other.at.x - call.at.x, other.at.y - call.at.y)
    other != call
      and -15 <= other.start - call.start <= 15
      and across * across + down * down < 250 * 250
  }
}

pub fn has_room(call: Call, calls: [Call]) -> Bool {
  claim result == not is_crowded(call, calls)

  not calls.any(other => hearing.overlap(call, other) and is_near(call, other))
}

fn is_near(call: Call, other: Call) -> Bool {
  (across, down) = (other.at.x - call.at.x, other.at.y - call.at.y)
  across * across + down * down < elbow_room * elbow_room
}
