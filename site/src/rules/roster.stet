// Which male holds which pad, and how many calls each has left in him. Other modules can only
// change a Roster through these methods, and can only get a male's Call from `Roster.call`. So the
// rules here hold whatever the frogs or the viewer do.

pub const male_count = 30
pub const pad_count = 34
pub const full_reserve = 60

pub type MaleId = Int where 0 <= it < male_count
pub type PadId = Int where 0 <= it < pad_count
pub type Reserve = Int where 0 <= it <= full_reserve

// A place in the pond, in tenths of the units that it's drawn in.
pub type Coordinate = Int where -2000 <= it <= 2000
pub data Spot { x: Coordinate, y: Coordinate }

// How strong a voice is. An average male's is 100.
pub type Power = Int where 1 <= it <= 1000

pub type Voice = male(MaleId) | decoy(Int)

// `start` is the tick at which the call began.
pub type Call {
  pub readonly voice: Voice,
  pub readonly start: Size,
  pub readonly at: Spot,
  pub readonly power: Power,
}

// A decoy is a toy, so it needs neither a pad nor a reserve.
pub fn Call.of_decoy(id: Int, start: Size, at: Spot, power: Power) -> Call {
  Call { voice: :decoy(id), start, at, power }
}

pub data Account { pad: PadId? = none, reserve: Reserve = 0, eaten: Int = 0, calls: Int = 0 }

pub type Roster { pub readonly accounts: List<Account> } where accounts.size == male_count
  // No two males ever hold the same pad.
  claim every a in 0..male_count {
    every b in 0..a {
      @accounts[a].pad is none or @accounts[a].pad != @accounts[b].pad
    }
  }

  // Each male has paid one unit for each of his calls, and for nothing else.
  claim every account in @accounts { account.reserve == account.eaten - account.calls }

pub fn Roster.new() -> Roster { Roster { accounts: List.filled(male_count, Account {}) } }

pub fn Roster.pad_of(self, male: MaleId) -> PadId? { @accounts[male].pad }

pub fn Roster.reserve_of(self, male: MaleId) -> Reserve { @accounts[male].reserve }

pub fn Roster.is_free(self, pad: PadId) -> Bool { @accounts.all(account => account.pad != pad) }

// The male's account becomes `changed`, and nobody else's is touched.
spec fn changes_only(before: Roster, after: Roster, male: MaleId, changed: Account) -> Bool {
  every id in 0..male_count {
    after.accounts[id] == (if id == male { changed } else { before.accounts[id] })
  }
}

// Gives a male the pad in place of any that he had, unless it's already held.
pub fn Roster.take_pad(edit self, male: MaleId, pad: PadId) -> Bool {
  claim result == old @is_free(pad)
  claim if result {
    changes_only(old self, self, male, Account { ..old @accounts[male], pad })
  } else {
    identical(self, old self)
  }

  if not @is_free(pad) { return false }
  @accounts[male].pad = pad
  true
}

pub fn Roster.leave_pad(edit self, male: MaleId) {
  claim changes_only(old self, self, male, Account { ..old @accounts[male], pad: none })

  @accounts[male].pad = none
}

// Whatever he has no room for goes to waste.
pub fn Roster.feed(edit self, male: MaleId, meal: Reserve) {
  spec before = old @accounts[male]
  claim @reserve_of(male) == min(before.reserve + meal, full_reserve)
  claim @pad_of(male) == before.pad and @accounts[male].calls == before.calls
  claim changes_only(old self, self, male, @accounts[male])

  edit account = @accounts[male]
  gained = min(meal, full_reserve - account.reserve)
  account.reserve += gained
  account.eaten += gained
}

// A male can call just when he holds a pad and has a unit to spend.
pub fn Roster.call(edit self, male: MaleId, start: Size, at: Spot, power: Power) -> Call? {
  spec before = old @accounts[male]
  claim (result is not none) == (before.pad is not none and before.reserve > 0)
  claim if result is some(call) {
    call == Call { voice: :male(male), start, at, power }
      and @reserve_of(male) == before.reserve - 1
      and @accounts[male].calls == before.calls + 1
      and @pad_of(male) == before.pad
      and changes_only(old self, self, male, @accounts[male])
  } else {
    identical(self, old self)
  }

  edit account = @accounts[male]
  if account.pad is none or account.reserve == 0 { return none }
  account.reserve -= 1
  account.calls += 1
  Call { voice: :male(male), start, at, power }
}
