// Where the lesson has got to, and how the button and the clock move it on.
import storage
import widgets/dialog
import ./sound/speaker { Speaker }
import ./acting/call { call, cheer }
import ./acting/parody { parody }
import ./acting/show { Pose, Show }
import ./acting/speech { Speech }
import ./playback
import ./rules/answer { Answer }
import ./rules/exercise { Exercise, invent }
import ./rules/judge { Verdict, judge }
import ./rules/mistake { main_mistake }
import ./rules/notebook { Notebook }
import ./rules/phrase { Figure }

// `mastered` is the figure that this answer finished off, if any.
pub data Attempt { exercise: Exercise, verdict: Verdict, mastered: Figure? }

pub type Phase =
  | welcome
  | calling(Exercise)
  | listening(Exercise, Answer)
  | reviewing(Attempt)
  | paused(Exercise)

// For this long after a verdict the button only thumps, so that a late tap can't skip it.
const settling_time = 1200

live saved = storage.slot("notebook", Notebook())
pub live notes = @saved.value

pub var phase = Phase.welcome
var was_false_start = false

pub live is_settling = @phase is :reviewing(_) and playback.elapsed < settling_time
live is_answering = @phase is :listening(_, answer) and not answer.taps.is_empty()

pub live exercise: Exercise? = match @phase {
  :calling(current) | :listening(current, _) | :paused(current) => current
  :reviewing(attempt) => attempt.exercise
  :welcome => none
}

// The one button. It's a drum while there's something to play, and otherwise it goes on.
pub fn press(time: Int) {
  Speaker.wake()
  catch_up(time)
  if edit @phase is :listening(_, answer) { answer.tap(time) }
  match @phase {
    :calling(_) | :listening(_, _) => playback.thump()
    :reviewing(_) if @is_settling => playback.thump()
    :welcome | :reviewing(_) => demonstrate(invent(@notes, Random.below(1 << 20)), time)
    :paused(_) => repeat(time)
  }
}

// Has her play the same phrase again. An answer that was under way is forgotten.
pub fn repeat(time: Int) {
  if @exercise is some(current) { demonstrate(current, time) }
}

// Nobody is marked down for a phrase that they were called away from.
pub fn pause() {
  if @phase is :calling(current) | :listening(current, _) {
    @phase = :paused(current)
    playback.play(Show(), playback.now)
  }
}

pub action start_over() {
  skip if running

  pause()
  is_sure = await dialog.confirm(
    "Start over?",
    detail: "Mabel will forget your figures, your bananas and your slips.",
    accept: "Forget it all",
    is_destructive: true,
  )
  if is_sure {
    @saved.set(Notebook())
    @phase = :welcome
    playback.play(Show(), playback.now)
  }

  Window.focus("pad")
}

fn demonstrate(take next: Exercise, time: Int) {
  playback.play(call(next), time)
  @phase = :calling(next)
  @was_false_start = false
}

// Makes whatever changes are due by this time.
fn catch_up(time: Int) {
  playback.advance_to(time)
  match @phase {
    :calling(current) if not playback.is_playing => @phase = :listening(current, Answer())
    :listening(current, answer) => {
      deadline = answer.deadline(current.phrase) else return
      if time >= deadline or answer.is_full() { finish(current, answer, time) }
    }
    else => {}
  }
}

fn finish(played: Exercise, answer: Answer, time: Int) {
  // A lone thump is more likely a try of the button than an answer.
  if answer.taps.size == 1 {
    @phase = :listening(played, Answer())
    @was_false_start = true
    return
  }

  verdict = judge(played.phrase, answer.taps)
  learning = @notes.learning()
  @saved.change(it => it.record(played.phrase, verdict))
  mastered = if @notes.learning() == learning { none } else { learning }
  reaction = match main_mistake(verdict.mistakes) {
    some(mistake) => parody(played.phrase, mistake)
    none => cheer(is_grand: mastered is not none)
  }

  playback.play(reaction, time)
  @phase = :reviewing(Attempt { exercise: played, verdict, mastered })
}

task follow_frames {
  run while playback.is_playing or @is_answering or @is_settling

  loop { catch_up(playback.whole_ms(await Window.next_frame())) }
}

task pause_when_hidden {
  loop {
    await Window.wait_for(["visibilitychange"])
    if not Window.is_visible() { pause() }
  }
}

pub live teacher_pose = match @phase {
  :listening(_, _) => Pose { mood: :listening }
  else => playback.pose
}

pub live pupil_pose = Pose {
  mood: match @phase {
    :listening(_, _) => :drumming
    :reviewing(attempt) if attempt.verdict.is_accepted() => :pleased
    :reviewing(_) if playback.pose.scene == :mimicking => :giddy
    else => :calm
  },
  hand: playback.pupil_hand,
}

pub live words: Speech = match @phase {
  :welcome => speech.greeting(has_met: @notes != Notebook())
  :calling(current) => speech.introduce(current)
  :listening(current, _) => speech.invite(current, @was_false_start)
  :paused(_) => speech.waiting()
  :reviewing(attempt) => match main_mistake(attempt.verdict.mistakes) {
    some(mistake) => speech.review(attempt.exercise.phrase, mistake, playback.pose.scene)
    none => speech.praise(attempt.exercise, attempt.verdict, attempt.mastered)
  }
}
