// The duet, in which the two of them trade mastered figures and then play them all together. Unlike
// a lesson it keeps to her tempo, and times are milliseconds from its first slot.
import ./notebook { Notebook }
import ./phrase { Figure, figure_slots }
import ./speed { Speed }
import ./steady { bounce, her_pulse, is_rising }

pub const figures_for_duet = 2

// A tap lands a beat if it's this close to it. That's under half a slot, so it can't land two.
fn reach(speed: Speed) -> Int { 130 * speed.pulse / her_pulse }

spec fn leeway(speed: Speed) -> Int {
  match speed {
    :trot => 130
    :walk => 162
    :stroll => 195
  }
}

pub type Player = mabel | pupil | both

pub data Turn { figure: Figure, player: Player }
pub data Duet { turns: List<Turn>, speed: Speed }

pub fn compose(notebook: Notebook, luck: Size) -> Duet? {
  claim never panics

  // It's made of the figures that have been mastered, and the player gets to play every one.
  claim (result is not none) == (notebook.mastered().size >= 2)
  claim if result is some(duet) {
    every turn in duet.turns { notebook.has_mastered(turn.figure) }
  }

  claim if result is some(duet) {
    every figure in notebook.mastered() { duet.turns.has(Turn { figure, player: :both }) }
  }

  // It's at her speed, and so never quicker than the player chose.
  claim if result is some(duet) {
    duet.speed == notebook.pacing.speed and duet.speed.pulse >= notebook.pacing.choice.pulse
  }

  figures = notebook.mastered()
  if figures.size < figures_for_duet { return none }
  var turns = List<Turn>()
  for i, figure in figures {
    partner = figures[(i + 1 + luck % (figures.size - 1)) % figures.size]
    turns.push(Turn { figure, player: :mabel })
    turns.push(Turn { figure: partner, player: :mabel })
    turns.push(Turn { figure, player: :pupil })
    turns.push(Turn { figure: partner, player: :pupil })
  }

  finale = figures.map(figure => Turn { figure, player: :both })
  Duet {
    turns: if figures.size < 4 { turns + finale + finale } else { turns + finale },
    speed: notebook.pacing.speed,
  }
}

// The slot of the closing thump, which they play together.
pub fn Duet.last_slot(self) -> Int { @turns.size * figure_slots }

// Whose turn it is. That's nobody's before the duet and after it.
pub fn Duet.player_at(self, slot: Int) -> Player? {
  if slot == @last_slot() { return :both }
  @turns.get(slot.floor_div(figure_slots))?.player
}

pub fn Duet.word_at(self, slot: Int) -> Str {
  if slot == @last_slot() { return "HOO!" }
  turn = @turns.get(slot.floor_div(figure_slots)) else return ""
  turn.figure.words[slot.floor_mod(figure_slots)]
}

pub fn Duet.rests_at(self, slot: Int) -> Bool {
  turn = @turns.get(slot.floor_div(figure_slots)) else return false
  turn.figure.rests_at(slot.floor_mod(figure_slots))
}

pub fn Duet.is_pupils(self, slot: Int) -> Bool {
  claim result == is_players_slot(self, slot)

  @player_at(slot) is some(:pupil | :both)
}

// The player has the closing thump, and every turn that isn't hers alone.
spec fn is_players_slot(duet: Duet, slot: Int) -> Bool {
  slot == duet.turns.size * 4
    or (0 <= slot < duet.turns.size * 4 and duet.turns[slot / 4].player != :mabel)
}

spec fn is_players_beat(duet: Duet, slot: Int) -> Bool {
  is_players_slot(duet, slot)
    and (slot == duet.turns.size * 4 or duet.turns[slot / 4].figure.strikes(slot % 4))
}

pub fn Duet.pupil_beats(self) -> List<Int> {
  claim every slot: Int { result.has(slot) == is_players_beat(self, slot) }
  claim is_rising(result)

  var beats = List<Int>()
  for slot in 0..=@last_slot() {
    invariant every other: Int {
      beats.has(other) == (other < slot and is_players_beat(self, other))
    }

    if @is_pupils(slot) and not @word_at(slot).is_empty() { beats.push(slot) }
  }

  beats
}

// The closing thump counts toward the figure that it ends.
pub fn Duet.pupil_beats_in(self, figure: Figure) -> List<Int> {
  @pupil_beats().filter(slot => @turns[min(slot / figure_slots, @turns.size - 1)].figure == figure)
}

pub fn Duet.nearest_slot(self, time: Int) -> Int {
  (time + @speed.pulse / 2).floor_div(@speed.pulse)
}

// The first slot that it isn't too late to land.
pub fn Duet.first_open_slot(self, time: Int) -> Int {
  (time - reach(@speed)).ceil_div(@speed.pulse)
}

// How the player's part is going. `landed` has the slots of the beats that they've hit, and
// `last_tap` is the time of the last press that wasn't a bounce. Only `tap` can change them.
pub type Tally {
  pub readonly landed: List<Int> = [],
  pub readonly extras: Int = 0,
  last_tap: Int? = none,
}
  // No beat is counted twice.
  claim every later in 0..@landed.size {
    every earlier in 0..later { @landed[earlier] != @landed[later] }
  }

pub fn Tally.new() -> Tally {
  claim result.landed.is_empty() and result.extras == 0 and result.last_tap is none

  Tally {}
}

// Counts a tap, and returns the beat that it lands. Drumming along on her turn isn't counted.
pub fn Tally.tap(edit self, duet: Duet, time: Int) -> Int? {
  spec pulse = duet.speed.pulse
  spec near = leeway(duet.speed)

  // A bounce changes nothing, as in a lesson, and any other press is a tap.
  spec is_bounce = old @last_tap is some(before) and time - before < 50
  claim if is_bounce { identical(self, old self) } else { @last_tap == time }

  // Each beat is won by a tap near it, whatever became of the beats before, and stays won.
  claim every slot in duet.pupil_beats() {
    @landed.has(slot)
      == ((old @landed).has(slot) or (not is_bounce and -near <= time - slot * pulse <= near))
  }

  // However late the player was for one beat, a tap near a later one is never lost as a bounce.
  claim every slot in duet.pupil_beats() {
    if old @last_tap is some(before)
        and before <= (slot - 1) * pulse + near
        and -near <= time - slot * pulse <= near {
      @landed.has(slot)
    }
  }

  // It adds only the beat that it returns, which is one of the player's and within reach.
  claim if result is some(slot) {
    @landed == old @landed + [slot]
      and is_players_beat(duet, slot)
      and -near <= time - slot * pulse <= near
  } else {
    @landed == old @landed
  }

  // A tap that lands nothing is one extra if the nearest slot is the player's, and otherwise free.
  spec is_extra =
    not is_bounce and result is none and is_players_slot(duet, (time + pulse / 2).floor_div(pulse))
  claim @extras == old @extras + (if is_extra { 1 } else { 0 })

  if @last_tap is some(last) and time - last < bounce { return none }
  @last_tap = time

  slot = duet.nearest_slot(time)
  is_on_a_beat =
    duet.pupil_beats().has(slot) and (time - slot * duet.speed.pulse).abs() <= reach(duet.speed)
  if is_on_a_beat and not @landed.has(slot) {
    @landed.push(slot)
    return slot
  }

  if duet.is_pupils(slot) { @extras += 1 }
  none
}
