// What the page does when a frog is tapped.
import shading { Vec2, vec2 }
import test_tabs { css }
import ./outing { Outing, brightness }
import ./page/subject { Subject }
import ./pond/females { Female }
import ./pond/habitat { place_of }
import ./pond/helpers {
  open_water, open_water_in, run_for, steady_caller, steady_caller_in, swimmers_in_the_open,
}
import ./pond/pads { room_at }
import ./pond/pond { Pond }

with test_tabs

fn on_a_phone() -> Outing {
  var outing = Outing(has_touch_screen: true)
  outing.resize(430, 932)
  outing
}

test "a click on a swimming frog describes him and drops nothing, and holding there stirs an eddy" {
  set_time_limit(8m)
  var outing = Outing()
  tab = outing.tab
  outing.look_when(pond => not swimmers_in_the_open(pond).is_empty())
  id = swimmers_in_the_open(outing.twin)[0].id
  at = copy outing.twin.males[id].body.at
  outing.tap(at)
  expect outing.caption().contains("He keeps silent") and tab.count(css(".dial .decoy")) == 0

  // A mouse can follow him for itself.
  outing.look()
  expect not outing.has_ring(outing.twin.males[id].body.at)

  outing.press(copy outing.twin.males[id].body.at)
  outing.pass_frames(3)
  outing.look()
  expect outing.twin.hand?.frog is not none
  outing.expect_foam()
}

// A female who's out in the open with a bearing, and will be well away from there in three seconds.
fn setting_out(pond: Pond) -> Female? {
  pond.females.first_where(female => {
    is_swimming = female.errand is :seeking and female.ear.bearing is not none
    if not is_swimming or room_at(female.body.at, pond.habitat.pads) < 1 { return false }
    var later = copy pond
    run_for(edit later, 3)
    later.females.any(
      her => her.arrived == female.arrived and (her.body.at - female.body.at).length() > 7
    )
  })
}

test "after a finger's tap, the caption and a ring stay with a female until she has left" {
  set_time_limit(8m)
  var outing = on_a_phone()
  outing.look_when(pond => setting_out(pond) is not none)
  tapped = copy setting_out(outing.twin) else panic("one was found")
  outing.tap(tapped.body.at)
  expect outing.tab.count(css(".dial .decoy")) == 0
  expect outing.caption() == "She's swimming toward the loudest call that stood clear."

  outing.pass_frames(11)
  outing.look()
  var her = copy outing.twin.females.first_where(female => female.arrived == tapped.arrived)
    else panic("she's still searching")
  expect (her.body.at - tapped.body.at).length() > 4.2
  expect outing.has_ring(her.body.at) and not outing.has_ring(tapped.body.at)

  var captions = Set<Text>()
  while outing.twin.females.first_where(female => female.arrived == tapped.arrived) is some(later) {
    her = later
    expect outing.caption() == Subject.female(her).caption(outing.twin)
    captions.add(outing.caption())
    outing.pass_frames(3)
  }

  outing.look()
  expect captions.size >= 4 and outing.caption() == "" and not outing.has_ring(her.body.at)
}

test "a finger's tap on a silent male gives his reserve, and one on open water ends that" {
  set_time_limit(8m)
  var outing = on_a_phone()
  outing.look_when(pond => not swimmers_in_the_open(pond).is_empty())
  id = swimmers_in_the_open(outing.twin)[0].id
  outing.tap(copy outing.twin.males[id].body.at)
  outing.look()
  reserve = outing.twin.habitat.roster.reserve_of(id)
  expect outing.caption().contains("He has saved up {reserve} calls.")
  expect outing.has_ring(outing.twin.males[id].body.at)

  outing.tap(open_water_in(outing.twin))
  outing.look()
  expect outing.tab.count(css(".dial .decoy")) == 1
  expect not outing.has_ring(outing.twin.males[id].body.at)
}

test "the lines and the gap follow a tapped male to his next pad, and show only while he calls" {
  set_time_limit(8m)
  var outing = on_a_phone()
  tab = outing.tab
  id = steady_caller
  start = copy outing.twin.males[id].body.at
  outing.tap(start)
  expect tab.count(css(".gap")) == 1

  // A decoy that's dropped by its button doesn't end it.
  outing.tap_button("Drop a decoy by the best singer")
  outing.twin.pester_best_singer()
  outing.look_when(pond => pond.males[id].role is not :calling)
  expect outing.caption() == Subject.male(outing.twin.males[id]).caption(outing.twin)
  expect tab.count(css(".gap")) == 0

  outing.look_when(pond => pond.males[id].role is :calling)
  male = outing.twin.males[id]
  expect (male.body.at - start).length() > 8 and outing.has_ring(male.body.at)
  expect tab.count(css(".gap")) == 1
  for call in male.song.neighbors(male.body.at, outing.twin.habitat).tracked {
    expect brightness(outing.color_at(male.body.at.mix(place_of(call.at), 0.5))) > 0.6
  }
}

test "pointing with the mouse or the keys, a press, and another pond each let the frog go" {
  set_time_limit(8m)
  var outing = on_a_phone()
  tab = outing.tab
  for ending in ["mouse", "arrow", "hold", "pond"] {
    outing.tap(steady_caller_in(outing.twin).body.at)
    outing.look()
    expect outing.has_ring(steady_caller_in(outing.twin).body.at)
    match ending {
      "mouse" => outing.point_at(open_water)
      "arrow" => tab.press("left")
      "hold" => {
        outing.press(steady_caller_in(outing.twin).body.at)
        outing.pass_frames(2)
        outing.release()
      }
      else => {
        tab.press("n")
        outing.twin = Pond(2)
      }
    }

    outing.look()
    expect not outing.has_ring(steady_caller_in(outing.twin).body.at)
  }
}

// The first pond as a round began, if it was left alone.
fn first_pond_in(round: Int) -> Pond {
  var pond = Pond(1)
  run_for(edit pond, round * 2 - 2)
  pond
}

// She arrives in the round from tick 600.
fn third_female(pond: Pond) -> Vec2 {
  pond.females.first_where(female => female.arrived == 661)?.body.at else panic("she isn't here")
}

test "a frog is followed into the past, where a tap only looks and a drag goes on from there" {
  set_time_limit(8m)
  var outing = on_a_phone()
  tab = outing.tab
  outing.pass_frames(70)
  tapped = third_female(outing.twin)
  outing.tap(tapped)
  tab.press("[")
  outing.find_pond()
  outing.look()
  then = third_female(first_pond_in(9))
  expect outing.tick() == 1080 and outing.has_ring(then) and not outing.has_ring(tapped)

  for _ in 0..4 { tab.press("[") }
  outing.look()
  expect outing.caption() == "" and not outing.has_ring(then) and not outing.has_ring(tapped)
  tab.press("]")
  expect outing.caption().starts_with("She")
  tab.press("[")

  past = first_pond_in(5)
  outing.press(steady_caller_in(past).body.at)
  outing.pass_frames(1)
  outing.release()
  outing.pass_frames(4)
  expect outing.caption() == Subject.male(steady_caller_in(past)).caption(past)
  expect tab.count(css(".solo")) == outing.twin.habitat.roster.accounts[steady_caller].calls - 1
  expect outing.tick() == 600 and tab.is_visible("In the past") and tab.count(css(".round")) == 9

  outing.press(steady_caller_in(past).body.at)
  outing.move_to(open_water)
  outing.pass_frames(2)
  outing.release()
  expect outing.tick() == 630 and not tab.is_visible("In the past")
  expect tab.count(css(".round")) == 5 and tab.count(css("[data-round='5'] .flag")) == 1
}

test "a female isn't followed in a night that goes on from before she came" {
  set_time_limit(8m)
  var outing = on_a_phone()
  outing.pass_frames(70)
  outing.tap(third_female(outing.twin))
  expect outing.caption() != ""
  for key in ["[", "[", "[", "[", "[", "p"] { outing.tab.press(key) }
  outing.pass_frames(16)
  expect outing.tick() == 840 and outing.caption() == ""
}

test "a tap on a caller describes and follows him, and the night is as it was without it" {
  set_time_limit(16m)
  var outing = Outing(has_touch_screen: true)
  tab = outing.tab
  outing.play_to(7300)
  tab.press("s")
  outing.resize(390, 664)
  outing.click_column(29)
  tab.press("p")
  outing.press(vec2(5.3, -36.8))
  outing.play_to(3606)
  outing.release()
  expect outing.caption().starts_with("He aims for the longest gap")

  outing.play_to(7300)
  expect outing.caption() != "" and tab.count(css(".solo")) > 0
  outing.point_at_column(56)
  expect outing.reading() == "7 seconds ago: 18 frog calls, 16 had room (was 16 of 18)."
  expect tab.count(css(".flag")) == 0
}
