// What Mabel remembers about a player, which is all that the page saves.
import json { Json }
import ./exercise { Exercise }
import ./mistake { Habit, is_main, main_mistake }
import ./pacing { Pacing }
import ./phrase { Figure, Phrase }
import ./slip { Slip, slip_of }
import ./speed { Speed }
import ./verdict { Verdict }

pub const bananas_to_master = 2
pub const all_bananas = 16

pub type Bananas = Int where 0 <= it <= all_bananas
type Count = Int where 1 <= it <= 1_000_000

// She teaches one figure at a time, so the number of bananas says which have been mastered.
// `worry` is the slip that she's working on, and `slips` counts each that she has ever worked on.
// Those that aren't in `crossed_off` are open.
pub type Notebook {
  pub readonly bananas: Bananas = 0,
  pub readonly slips: Map<Slip, Count> = Map(),
  pub readonly worry: Slip? = none,
  pub readonly pacing: Pacing = Pacing(:trot),
  pub readonly crossed_off: Set<Slip> = Set(),
}
  claim if @worry is some(slip) { @slips.has(slip) and not @crossed_off.has(slip) }
  claim every slip in @crossed_off { @slips.has(slip) }

pub Notebook is Json

pub fn Notebook.new() -> Notebook {
  claim result.bananas == 0 and result.slips.is_empty()
  claim result.pacing.choice == :trot and result.pacing.speed == :trot

  Notebook {}
}

pub fn Notebook.bananas_for(self, figure: Figure) -> Int {
  (@bananas - Int(figure) * bananas_to_master).clamp(0, bananas_to_master)
}

pub fn Notebook.has_mastered(self, figure: Figure) -> Bool {
  claim result == (@bananas >= 2 * (Int(figure) + 1))

  @bananas_for(figure) == bananas_to_master
}

pub fn Notebook.mastered(self) -> List<Figure> {
  claim every figure: Figure { result.has(figure) == @has_mastered(figure) }
  claim result.size == @bananas / 2

  Figure.all.filter(figure => @has_mastered(figure))
}

// The figure that she's teaching, which is none once they've all been mastered.
pub fn Notebook.learning(self) -> Figure? {
  claim (result is none) == every figure: Figure { @has_mastered(figure) }
  claim if result is some(next) {
    every figure: Figure { @has_mastered(figure) == (Int(figure) < Int(next)) }
  }

  Figure.all.get(@bananas / bananas_to_master)
}

pub fn Notebook.times_caught(self, habit: Habit) -> Int {
  var total = 0
  for slip, count in @slips {
    if slip.fault.habit == habit { total += count }
  }

  total
}

pub fn Notebook.choose(edit self, speed: Speed) {
  claim @pacing.choice == speed and @pacing.speed == speed
  claim @pacing.wrongs == 0 and @pacing.rights == 0
  claim identical(self, Notebook { ..old self, pacing: @pacing })

  @pacing = Pacing(speed)
}

// What an answer has changed that she tells the player of.
pub data Changes { crossed_off: Slip?, new_speed: Speed? }

// Notes her verdict on an answer to an exercise that she played at `played`.
pub fn Notebook.note(edit self, exercise: Exercise, played: Speed, verdict: Verdict) -> Changes {
  proved require every mistake in verdict.mistakes { mistake.lies_in(exercise.phrase) }
  claim never panics

  // She tells of just what has changed.
  claim every slip: Slip {
    (result.crossed_off == slip) == (@crossed_off.has(slip) and not (old @crossed_off).has(slip))
  }

  claim every speed: Speed {
    (result.new_speed == speed) == (@pacing.speed == speed and old @pacing.speed != speed)
  }

  // This comes first, since a slip can't be crossed off while it's still her worry.
  @record(exercise.phrase, verdict)
  crossed_off = @cross_off(exercise, verdict)
  has_changed_speed = @adapt(played, verdict)
  Changes { crossed_off, new_speed: if has_changed_speed { some(@pacing.speed) } else { none } }
}

// Adds a slip for a wrong answer, or a banana for a right one that has earned it.
fn Notebook.record(edit self, phrase: Phrase, verdict: Verdict) {
  proved require every mistake in verdict.mistakes { 0 <= mistake.slot <= phrase.last_slot() }
  claim never panics
  claim @pacing == old @pacing

  // She writes down only what she heard, and forgets nothing.
  claim every slip, _ in @slips {
    (old @slips).has(slip) or any mistake in verdict.mistakes { slip == slip_of(phrase, mistake) }
  }

  claim every slip, _ in old @slips { @slips.has(slip) }

  // A wrong answer adds one to the count of the slip that worries her, and to no other.
  claim every slip, count in @slips {
    count == min(((old @slips).get(slip) else 0) + (if @worry == slip { 1 } else { 0 }), 1_000_000)
  }

  // After a wrong answer she's worried about the main mistake in that very answer, and after a
  // right one she isn't worried.
  claim (@worry is none) == verdict.is_accepted()
  claim if @worry is some(slip) {
    any mistake in verdict.mistakes {
      slip == slip_of(phrase, mistake) and is_main(mistake, verdict.mistakes)
    }
  }

  // The slip that she notes is open again. No other is, and none is crossed off.
  claim every slip: Slip {
    @crossed_off.has(slip) == ((old @crossed_off).has(slip) and @worry != slip)
  }

  // A banana takes a right answer that has the figure in it, and is never taken away.
  spec is_earned =
    verdict.is_accepted() and old @learning() is some(figure) and phrase.figures.has(figure)
  claim @bananas == old @bananas + (if is_earned { 1 } else { 0 })

  // However bananas are counted, nobody loses a figure, or masters one that they didn't just play.
  claim every figure: Figure {
    if old @has_mastered(figure) {
      @has_mastered(figure)
    } else if @has_mastered(figure) {
      verdict.is_accepted() and phrase.figures.has(figure)
    }
  }

  if main_mistake(verdict.mistakes) is some(mistake) {
    slip = slip_of(phrase, mistake)
    @slips[slip] = Count.of((@slips.get(slip) else 0) + 1) else 1_000_000
    @crossed_off.swap_remove(slip)
    @worry = slip
  } else {
    @worry = none
    if @learning() is some(figure) and phrase.figures.has(figure) { @bananas += 1 }
  }
}

// Returns the slip that the answer crosses off, if any.
fn Notebook.cross_off(edit self, exercise: Exercise, verdict: Verdict) -> Slip? {
  proved require if verdict.is_accepted() { @worry is none }
  claim never panics

  // A right answer to a lesson crosses off the slip that it went back over, if that's open.
  claim every slip: Slip {
    (result == slip)
      == (verdict.is_accepted()
        and exercise.purpose is :lesson(_)
        and exercise.target == slip
        and @slips.has(slip)
        and not (old @crossed_off).has(slip))
  }

  claim every slip: Slip {
    @crossed_off.has(slip) == ((old @crossed_off).has(slip) or result == slip)
  }

  // Nobody gains or loses a banana, a count or a speed by it.
  claim identical(self, Notebook { ..old self, crossed_off: @crossed_off })

  if not verdict.is_accepted() or exercise.purpose == :cure { return none }
  slip = try exercise.target

  // Another tab may have erased the slip, or crossed it off, since she invented the lesson.
  if @slips.has(slip) and @crossed_off.add(slip) { slip } else { none }
}

// Counts an answer, and returns whether she changed speed.
fn Notebook.adapt(edit self, played: Speed, verdict: Verdict) -> Bool {
  claim never panics
  claim result == (@pacing.speed != old @pacing.speed)
  claim identical(self, Notebook { ..old self, pacing: @pacing })

  // She changes speed only for an answer at her own, and never touches the player's choice.
  claim played == old @pacing.speed or @pacing == old @pacing
  claim @pacing.choice == old @pacing.choice

  // An answer counts as right if it's accepted or hurried. It adds to its run, unless it completes
  // it.
  spec is_right = verdict.is_accepted() or verdict.is_hurried()
  spec was = old @pacing
  claim if played == was.speed and is_right {
    @pacing.wrongs == 0
      and @pacing.rights == (was.rights + 1) % 3
      and result == (was.rights == 2 and was.speed != was.choice)
  } else if played == was.speed {
    @pacing.rights == 0
      and @pacing.wrongs == (was.wrongs + 1) % 2
      and result == (was.wrongs == 1 and was.speed != :stroll)
  }

  // She never slows down for someone who was right or hurried, or speeds up for anyone else.
  claim if is_right {
    @pacing.speed.pulse <= was.speed.pulse
  } else {
    @pacing.speed.pulse >= was.speed.pulse
  }

  // Slowing down would only make a hurried answer worse.
  before = @pacing.speed
  @pacing.count(played, is_right: verdict.is_accepted() or verdict.is_hurried())
  @pacing.speed != before
}
