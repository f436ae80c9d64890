// Where the lesson has got to, and how the player and the clock move it on.
import storage
import widgets/dialog
import ./acting/call { call, cheer, lead_in }
import ./acting/concert { concert, count_in, tune }
import ./acting/parody { parody }
import ./acting/show { Show }
import ./focus
import ./playback
import ./rules/answer { Answer }
import ./rules/cue { Cue }
import ./rules/duet { Duet, Tally, compose, figures_for_duet }
import ./rules/exercise { Exercise }
import ./rules/invent { invent }
import ./rules/mistake { main_mistake }
import ./rules/notebook { Changes, Notebook }
import ./rules/phrase { Figure }
import ./rules/speed { Speed }
import ./rules/verdict { Verdict }
import ./sound/speaker { Speaker }

// An answer that she has judged. `speed` is that of the playing that it answered, and `mastered` is
// the figure that it finished off, if any.
pub data Attempt {
  exercise: Exercise,
  speed: Speed,
  verdict: Verdict,
  mastered: Figure?,
  changes: Changes,
}

pub type Phase =
  | welcome
  | calling(Exercise, Cue)
  | listening(Exercise, Answer)
  | reviewing(Attempt)
  | paused(Exercise)
  | duetting(Duet, Tally)
  | bowing(Duet, Tally)

// For this long after a verdict or a duet the button only thumps, so that a late tap can't skip it.
const settling_time = 1200

live saved = storage.slot("notebook", Notebook())
pub live notes = @saved.value

pub var phase = Phase.welcome
pub var was_false_start = false

pub live is_settling = @phase is :reviewing(_) | :bowing(_, _) and playback.elapsed < settling_time
live is_answering = @phase is :listening(_, answer) and not answer.taps.is_empty()

pub live can_choose = @phase is not :duetting(_, _)
pub live can_duet = @notes.mastered().size >= figures_for_duet

// She asks for a duet each time that two more figures have been mastered.
pub live is_duet_due = @phase is :reviewing(attempt)
  and attempt.mastered is not none
  and @can_duet
  and @notes.mastered().size % figures_for_duet == 0

pub live duet_time = if @phase is :duetting(duet, _) {
  playback.elapsed - count_in(duet)
} else {
  0
}

live exercise: Exercise? = match @phase {
  :calling(current, _) | :listening(current, _) | :paused(current) => current
  :reviewing(attempt) => attempt.exercise
  :welcome | :duetting(_, _) | :bowing(_, _) => none
}

// A press while she plays is either drumming along, or a prompt answer that starts the turn.
pub fn take_cue(time: Int) {
  if edit @phase is :calling(current, cue)
      and cue.tap(current.phrase, time - playback.began - lead_in) {
    @phase = :listening(current, Answer(cue.speed))
  }
}

// Sounds the player's thump, which counts if there's an answer or a duet under way. One that lands
// on a duet's beat also rings that beat's note of the tune.
pub fn thump(time: Int) {
  playback.thump()
  if edit @phase is :listening(_, answer) { answer.tap(time) }
  if edit @phase is :duetting(duet, tally)
      and tally.tap(duet, time - playback.began - count_in(duet)) is some(slot) {
    playback.ring(tune(duet, slot))
  }
}

// Has her invent a lesson or a cure, and play it.
pub fn play_next(time: Int) {
  demonstrate(invent(@notes, Random.below(1 << 20)), @notes.pacing.speed, time)
}

// Has her play the same phrase again. An answer that was under way is forgotten.
pub fn repeat(time: Int) {
  if @exercise is some(current) { demonstrate(current, @notes.pacing.speed, time) }
}

// If she's playing a phrase or waiting for its answer, she plays it again at the chosen speed.
pub fn choose(speed: Speed, time: Int) {
  if not @can_choose { return }
  save_choice(speed)
  if @phase is :calling(_, _) | :listening(_, _) { repeat(time) }
}

pub fn start_duet(time: Int) {
  duet = compose(@notes, Random.below(1 << 20)) else return
  Speaker.wake()
  playback.play(concert(duet), time)
  @phase = :duetting(duet, Tally())
}

// Nobody is marked down for a phrase that they were called away from.
pub fn pause() {
  match @phase {
    :calling(current, _) | :listening(current, _) => stop_at(:paused(current))
    :duetting(_, _) => stop_at(:welcome)
    else => {}
  }
}

fn stop_at(take next: Phase) {
  @phase = next
  playback.play(Show(), playback.now)
}

pub action start_over() {
  skip if running

  pause()
  is_sure = await dialog.confirm(
    "Start over?",
    detail: "Mabel will forget your figures, your bananas and your slips, and go back to Trot.",
    accept: "Forget it all",
    is_destructive: true,
  )
  if is_sure {
    erase_notes()
    stop_at(:welcome)
  }

  focus.to_pad()
}

fn demonstrate(take next: Exercise, speed: Speed, time: Int) {
  playback.play(call(next, speed), time)
  @phase = :calling(next, Cue(speed))
  @was_false_start = false
}

// Makes whatever changes are due by this time.
pub fn catch_up(time: Int) {
  playback.advance_to(time)
  match @phase {
    :calling(current, cue) if not playback.is_playing =>
      @phase = :listening(current, Answer(cue.speed))
    :listening(current, answer) => {
      deadline = answer.deadline(current.phrase) else return
      if time >= deadline or answer.is_full() { finish(current, answer, time) }
    }
    :duetting(duet, tally) if not playback.is_playing => {
      @phase = :bowing(duet, tally)
      playback.play(cheer(is_grand: true), time)
    }
    else => {}
  }
}

fn finish(played: Exercise, answer: Answer, time: Int) {
  // A lone thump is more likely a try of the button than an answer.
  if answer.taps.size == 1 {
    @phase = :listening(played, Answer(answer.speed))
    @was_false_start = true
    return
  }

  verdict = answer.verdict(played.phrase)
  learning = @notes.learning()
  changes = write_down(played, answer.speed, verdict)
  mastered = if @notes.learning() == learning { none } else { learning }
  reaction = match main_mistake(verdict.mistakes) {
    some(mistake) => parody(played.phrase, mistake, answer.speed)
    none => cheer(is_grand: mastered is not none)
  }

  playback.play(reaction, time)
  @phase = :reviewing(Attempt { exercise: played, speed: answer.speed, verdict, mastered, changes })
}

fn write_down(played: Exercise, speed: Speed, verdict: Verdict) -> Changes {
  proved require every mistake in verdict.mistakes { mistake.lies_in(played.phrase) }

  @saved.change(it => it.note(played, speed, verdict))
}

fn save_choice(speed: Speed) { @saved.change(it => it.choose(speed)) }

fn erase_notes() { @saved.set(Notebook()) }

task follow_frames {
  run while playback.is_playing or @is_answering or @is_settling

  loop { catch_up(playback.whole_ms(await Window.next_frame())) }
}

task pause_when_hidden {
  loop {
    await Window.wait_for(["visibilitychange"])
    if not Window.is_visible() { pause() }
  }
}
