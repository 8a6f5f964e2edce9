// What the page does when a frog is tapped.
import test_tabs { css }
import ./draw/eddy
import ./outing { Outing }
import ./pond/helpers { swimmers_in_the_open }
import ./pond/pads { room_at }

with test_tabs

test "a click on a swimming frog describes him and drops nothing, and holding there stirs an eddy" {
  set_time_limit(8m)
  var outing = Outing()
  tab = outing.tab
  outing.look_when(pond => not swimmers_in_the_open(pond).is_empty())
  at = copy swimmers_in_the_open(outing.twin)[0].body.at
  outing.press(at)
  outing.release()
  expect tab.has_text(css(".caption"), "He keeps silent") and tab.count(css(".dial .decoy")) == 0

  outing.press(at)
  outing.pass_frames(3)
  outing.look()
  hand = outing.twin.hand else panic("it's pressed")
  flecks = eddy.streaks(hand, outing.twin.habitat.time())
    .filter(fleck => fleck.color.b > 0.35 and room_at(fleck.from, outing.twin.habitat.pads) > 2)
  expect hand.frog is not none and flecks.size >= 8
  expect flecks[..8].count(fleck => outing.color_at(fleck.from.mix(fleck.to, 0.5)).g > 0.35) >= 6
}
