// What the page's score shows.
import test_tabs { css }
import ./draw/hues
import ./outing { Outing }
import ./pond/helpers { open_water, steady_caller, steady_caller_in }

with test_tabs

test "a score that's only opened after 70 seconds has the whole night so far" {
  set_time_limit(8m)
  var outing = Outing(), heard = Map<Int, Int>()
  tab = outing.tab
  while outing.twin.habitat.now < 2519 {
    outing.twin.step()
    habitat = outing.twin.habitat
    for call in habitat.air.filter(call => call.start == habitat.now and call.start >= 2400) {
      heard.get_or_insert(call.start - 2400, 0) += 1
    }
  }

  outing.pass_frames(280)
  expect tab.count(css(".score")) == 0 and outing.twin.habitat.now / 60 == 72
  tab.press("s")
  expect tab.count(css(".round")) == 36 and tab.count(css(".flag")) == 0
  for (column, words) in [
    (1, "68 seconds ago: 23 frog calls, 10 had room."),
    (19, "32 seconds ago: 22 frog calls, 16 had room."),
    (30, "10 seconds ago: 20 frog calls, 14 had room."),
  ] {
    outing.point_at_column(column)
    expect outing.reading() == words
  }

  // Each mark is in the twentieth column, as far down as its moment and as heavy as its calls.
  [lane, line_lane] = tab.bounding_boxes(css(".lane")) else panic("there are two")
  expect heard.size == 5 and tab.count(css("[data-round='20'] .mark")) == 5
  var weights = List<(Int, F64)>()
  for moment, calls in heard {
    (r, g, b) = hues.channels(moment)
    mark = tab.bounding_box(css("[data-round='20'] [fill='rgb({r} {g} {b})']"))
    expect ((mark.x + mark.width / 2.0 - lane.x) / lane.width * 60.0 - 19.5).abs() < 0.1
    expect ((mark.y + mark.height / 2.0 - lane.y) / lane.height * 120.0 - F64(moment)).abs() < 0.5
    weights.push((calls, mark.height))
  }

  expect weights.all(a => weights.all(b => (a.0 > b.0) == (a.1 > b.1 + 0.1)))
  expect line_lane.y > lane.y + lane.height
  expect tab.attribute(css(".share"), "d")?.contains("L30.5 30L") == true
  tab.press("s")
  expect tab.count(css(".score")) == 0
}

test "a decoy earns a flag and white marks, and the calls of a male who's pointed at stand out" {
  set_time_limit(8m)
  var outing = Outing()
  tab = outing.tab
  tab.press("s")
  outing.find_pond()
  outing.tap(open_water)
  outing.pass_frames(24)
  expect tab.count(css(".flag")) == 1 and tab.count(css("[data-round='1'] .flag")) == 1
  expect tab.count(css(".mark[fill='rgb(255 255 255)']")) == 3 and tab.count(css(".solo")) == 0

  // His first call came before the first picture.
  outing.point_at(steady_caller_in(outing.twin).body.at)
  last = steady_caller_in(outing.twin).song.last_call else panic("he's calling")
  expect tab.count(css(".solo")) == outing.twin.habitat.roster.accounts[steady_caller].calls - 1
  expect tab.count(css(".solo[d='M{last / 120}.5 {18 + last % 120}h0']")) == 1

  outing.point_at_column(0)
  expect outing.reading().ends_with("had room. You dropped a decoy.")
    and tab.count(css(".solo")) == 0
}
