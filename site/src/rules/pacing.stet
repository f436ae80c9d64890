// The speed that the player chose, and how Mabel slows down from it and comes back.
import json { Json }
import ./speed { Speed }

const wrongs_to_slow_down = 2
const rights_to_speed_up = 3

type Wrongs = Int where 0 <= it < wrongs_to_slow_down
type Rights = Int where 0 <= it < rights_to_speed_up

// `speed` is hers. `wrongs` and `rights` count the latest answers in a row.
pub type Pacing {
  pub readonly choice: Speed = :trot,
  pub readonly speed: Speed = :trot,
  pub readonly wrongs: Wrongs = 0,
  pub readonly rights: Rights = 0,
}
  // She's never quicker than the player chose.
  claim @speed.pulse >= @choice.pulse

pub Pacing is Json

pub fn Pacing.new(choice: Speed) -> Pacing {
  claim result.choice == choice and result.speed == choice
  claim result.wrongs == 0 and result.rights == 0

  Pacing { choice, speed: choice }
}

// Counts an answer to a phrase that she played at `played`.
pub fn Pacing.count(edit self, played: Speed, is_right: Bool) {
  claim never panics
  claim @choice == old @choice

  // An answer to a playing whose speed is no longer hers changes nothing.
  spec is_counted = played == old @speed
  claim is_counted or identical(self, old self)

  // The second wrong answer in a row slows her by one speed, if there is one, and the third right
  // one quickens her by one, if she's slower than the player chose.
  spec is_second_wrong = is_counted and not is_right and old @wrongs == 1
  spec is_third_right = is_counted and is_right and old @rights == 2
  claim @speed.pulse
    == if is_second_wrong {
      min(old @speed.pulse + 80, 480)
    } else if is_third_right {
      max(old @speed.pulse - 80, @choice.pulse)
    } else {
      old @speed.pulse
    }

  // Either starts the count afresh. Any other answer adds to its own run, and ends the other.
  claim if is_second_wrong or is_third_right {
    @wrongs == 0 and @rights == 0
  } else if is_counted {
    @wrongs == (if is_right { 0 } else { old @wrongs + 1 })
      and @rights == (if is_right { old @rights + 1 } else { 0 })
  }

  // Whatever the count, failing never makes things harder, and succeeding never sets anyone back.
  claim if is_right { @speed.pulse <= old @speed.pulse } else { @speed.pulse >= old @speed.pulse }

  if played != @speed { return }
  (wrongs, rights) = if is_right { (0, @rights + 1) } else { (@wrongs + 1, 0) }
  if wrongs == wrongs_to_slow_down {
    self = Pacing { choice: @choice, speed: slower(@speed) }
  } else if rights == rights_to_speed_up {
    self = Pacing {
      choice: @choice,
      speed: if @speed == @choice { @speed } else { quicker(@speed) },
    }
  } else {
    self = Pacing { ..self, wrongs, rights }
  }
}

table slower(speed: Speed) -> Speed {
  :trot => :walk
  else  => :stroll
}

table quicker(speed: Speed) -> Speed {
  :stroll => :walk
  else    => :trot
}
