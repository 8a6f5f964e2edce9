// Calls that are made up for a test. `x` and `y` are in tenths of a unit.
import ./roster { Call, MaleId, Power, Roster, Spot }

pub fn frog_call(id: MaleId, start: Size, x: Int, y: Int = 0, power: Power = 100) -> Call {
  var males = Roster()
  _ = males.take_pad(id, id)
  males.feed(id, 1)
  males.call(id, start, Spot { x, y }, power) else panic("he has a pad and a unit")
}

pub fn decoy_call(id: Int, start: Size, x: Int) -> Call {
  Call.of_decoy(id, start, Spot { x, y: 0 }, 240)
}
