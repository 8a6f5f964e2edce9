// Whatever the pointer is on, and a sentence about what it's doing.
import shading { Vec2 }
import ../pond/females { Female }
import ../pond/hand { Frog }
import ../pond/males { Male }
import ../pond/pond { Pond, reach }
import ../pond/song { phases }
import ../rules/beat { Gap }
import ../rules/roster { Call }

// `winding` is a decoy that the viewer is holding.
pub type Subject = male(Male) | female(Female) | decoy | winding

pub fn Subject.at(place: Vec2, pond: Pond) -> Subject? {
  if pond.frog_at(place) is some(frog) { return Subject.of(frog, pond) }
  if pond.decoys.any(decoy => (decoy.at - place).length() < reach) { :decoy } else { none }
}

// It's none for a female who has left.
pub fn Subject.of(frog: Frog, pond: Pond) -> Subject? {
  match frog {
    :male(id) => :male(pond.males[id])
    :female(arrived) => :female(try pond.females.first_where(female => female.arrived == arrived))
  }
}

pub fn Subject.frog_place(self) -> Vec2? {
  match self {
    :male(male) => male.body.at
    :female(female) => female.body.at
    :decoy | :winding => none
  }
}

// What a caller is listening to, and the gap that he hears in it.
pub data Listening { at: Vec2, tracked: List<Call>, gap: Gap? }

pub fn Subject.listening(self, pond: Pond) -> Listening? {
  :male(male) = self else return none
  if male.role is not :calling { return none }
  tracked = male.song.neighbors(male.body.at, pond.habitat).tracked
  Listening { at: male.body.at, tracked, gap: beat.longest_gap(phases(tracked), male.song.phase()) }
}

pub fn Subject.caption(self, pond: Pond) -> Text {
  match self {
    :male(male) => of_male(male, pond)
    :female(female) => of_female(female)
    :decoy => "A decoy never gives way. Hold it to wind it, drag it, or tap to take it out."
    :winding => "You're winding this decoy. Let go when it should call."
  }
}

fn of_male(male: Male, pond: Pond) -> Text {
  calls = pond.habitat.roster.reserve_of(male.id).with_noun("call", "calls")
  match male.role {
    :calling if male.song.annoyance > 0 => "It's too loud here for him. He has {calls} left."
    :calling => "He aims for the longest gap among the neighbors he tracks. He has {calls} left."
    :moving if male.body.footing is :water and male.body.speed > 0 => "He's swimming to a free pad."
    :moving => "He's hopping to a free pad."
    :waiting(_) => "He keeps silent near a good singer and eats fireflies. He has saved up {calls}."
    :clasping => "He has found a mate."
  }
}

fn of_female(female: Female) -> Text {
  match female.errand {
    :seeking if female.ear.bearing is none => "She's waiting for a call that she can make out."
    :seeking => "She's swimming toward the loudest call that stood clear."
    :visiting(_) => "She's making up her mind about this caller."
    :spawning(_) => "She's looking for a place to lay her eggs."
    :leaving => "She's going home."
  }
}
