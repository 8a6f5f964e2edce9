// What a frog hears from where it sits: which neighbors are loudest, and which calls stand clear.
import ./beat { call_ticks }
import ./roster { Call, Spot, Voice }

// A call is drowned out unless it's this many times as loud as each call that overlaps it.
const clear_ratio = 2

// Loudness falls with the square of the distance. An average male's is about 9,000 from ten units
// away, and about 2,400 from twenty.
pub fn loudness(call: Call, ear: Spot) -> Int {
  claim result >= 1

  (across, down) = (call.at.x - ear.x, call.at.y - ear.y)
  1 + call.power * 1_000_000 / (across * across + down * down + 900)
}

spec fn distance_squared(a: Spot, b: Spot) -> Int {
  (a.x - b.x) * (a.x - b.x) + (a.y - b.y) * (a.y - b.y)
}

// The other claims here all go by `loudness`, so they'd still hold if it ranked calls backward.
pub proof fn nearer_and_stronger_is_never_quieter(a: Call, b: Call, ear: Spot) {
  claim if a.power >= b.power and distance_squared(a.at, ear) <= distance_squared(b.at, ear) {
    loudness(a, ear) >= loudness(b, ear)
  }

  quotient_grows(
    a.power * 1_000_000,
    distance_squared(a.at, ear) + 900,
    b.power * 1_000_000,
    distance_squared(b.at, ear) + 900,
  )
}

proof fn quotient_grows(more: Int, by_less: Int, less: Int, by_more: Int) {
  claim if more >= less >= 0 and 0 < by_less <= by_more { more / by_less >= less / by_more }
}

// A frog tracks his loudest few neighbors, and the rest are a distant chorus to him.
pub data Neighbors { tracked: List<Call>, distant: List<Call> }

pub fn neighbors(calls: [Call], listener: Voice, ear: Spot, most_tracked: Size) -> Neighbors {
  spec others = calls.filter(call => call.voice != listener)
  claim is_permutation(result.tracked + result.distant, others)
  claim result.tracked.size == min(most_tracked, others.size)
  claim every near in result.tracked {
    every far in result.distant { loudness(near, ear) >= loudness(far, ear) }
  }

  heard = calls.filter(call => call.voice != listener).sorted_by(call => -loudness(call, ear))
  count = min(most_tracked, heard.size)
  Neighbors { tracked: heard[..count], distant: heard[count..] }
}

// Whether two different calls are sounding at some moment together.
pub fn overlap(a: Call, b: Call) -> Bool {
  claim result == (a != b and max(a.start, b.start) < min(a.start, b.start) + call_ticks)

  (a.start - b.start).abs() < call_ticks and a != b
}

// The loudness of the loudest call that overlaps this one, or 0 if there's none.
pub fn interference(call: Call, calls: [Call], ear: Spot) -> Int {
  claim every other in calls {
    if overlap(call, other) { loudness(other, ear) <= result }
  }

  claim result == 0
    or any other in calls { overlap(call, other) and loudness(other, ear) == result }

  calls.filter(other => overlap(call, other)).map(other => loudness(other, ear)).max() else 0
}

// This has a 2 of its own, so that a slip in `clear_ratio` would be noticed.
spec fn is_drowned(call: Call, calls: [Call], ear: Spot) -> Bool {
  any other in calls {
    overlap(call, other) and loudness(other, ear) * 2 > loudness(call, ear)
  }
}

// A call that a female can steer by. Other modules can only get one from `take_bearing`.
pub type Bearing { pub readonly call: Call }

// She can take a bearing from a call just when no other drowns it out.
pub fn take_bearing(call: Call, calls: [Call], ear: Spot) -> Bearing? {
  claim (result is none) == is_drowned(call, calls, ear)
  claim if result is some(bearing) { bearing.call == call }

  if interference(call, calls, ear) * clear_ratio > loudness(call, ear) { return none }
  Bearing { call }
}

// She's never pulled two ways at once, and never follows the quieter of two calls that collide.
pub proof fn collisions_never_mislead(a: Call, b: Call, calls: [Call], ear: Spot) {
  claim if calls.has(a) and calls.has(b) and overlap(a, b) {
    take_bearing(a, calls, ear) is none or take_bearing(b, calls, ear) is none
  }

  claim if calls.has(b) and overlap(a, b) and loudness(a, ear) <= loudness(b, ear) {
    take_bearing(a, calls, ear) is none
  }
}
