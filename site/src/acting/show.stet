// A show is the script for a stretch of Mabel's acting, with every sound and move at its time. The
// times are milliseconds from its beginning.

pub type Sound =
  | thump
  | small_thump
  | shaker
  | shh
  | marimba
  | hoot
  | whistle
  | bonk
  | gulp
  | snore
  | honk

// `pitch` is a ratio, so 2.0 is an octave up.
pub data Note { at: Int, sound: Sound, pitch: F64 = 1.0, volume: F64 = 1.0 }

pub type Mood =
  | calm
  | drumming
  | hushing
  | listening
  | thinking
  | pleased
  | frantic
  | sleepy
  | baffled
  | stuffed
  | giddy

pub type Hand = left | right

// A replay has an opening, her imitation of the player, her own version, and an ending.
pub type Scene = opening | mimicking | modeling | ending

// How she looks. `hand` is the one that's on her chest, and `slot` is her place in the phrase.
pub data Pose {
  scene: Scene = :opening,
  mood: Mood = :calm,
  hand: Hand? = none,
  word: Text = "",
  slot: Int? = none,
}

data Move { at: Int, pose: Pose }

// A show is written from start to finish, so `length` is also the time of whatever is added next.
pub type Show {
  pub readonly notes: List<Note> = [],
  pub readonly length: Int = 0,
  moves: List<Move> = [],
  scene: Scene = :opening,
  next_hand: Hand = :left,
}

pub fn Show.new() -> Show { Show {} }

pub fn Show.pause(edit self, time: Int) { @length += time }

pub fn Show.begin(edit self, scene: Scene, mood: Mood) {
  @scene = scene
  @act(mood)
}

pub fn Show.act(edit self, mood: Mood, word: Str = "", slot: Int? = none) {
  @moves.push(Move { at: @length, pose: Pose { scene: @scene, mood, word, slot } })
}

pub fn Show.sound(edit self, sound: Sound, pitch: F64 = 1.0, volume: F64 = 1.0) {
  @notes.push(Note { at: @length, sound, pitch, volume })
}

// Her hands take turns, and the two sides of her chest ring a little differently.
pub fn Show.strike(
  edit self,
  mood: Mood,
  word: Str,
  slot: Int?,
  pitch: F64 = 1.0,
  volume: F64 = 0.8,
) {
  hand = @next_hand
  @next_hand = if hand == :left { :right } else { :left }
  @sound(:thump, pitch: pitch * (if hand == :left { 1.0 } else { 1.06 }), volume: volume)
  @moves.push(Move { at: @length, pose: Pose { scene: @scene, mood, hand, word, slot } })
}

// A hand has to set out a little before its sound, to land with it.
const swing = 45
const contact = 140

pub fn Show.pose_at(self, time: Int) -> Pose {
  move = @moves.last_where(move => move.at <= time + swing) else return Pose {}
  if time + swing - move.at < contact { move.pose } else { Pose { ..move.pose, hand: none } }
}

pub fn Show.notes_between(self, from: Int, to: Int) -> List<Note> {
  @notes.filter(note => from <= note.at < to)
}
