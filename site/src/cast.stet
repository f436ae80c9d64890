// How the two gorillas look just now, and what Mabel is saying.
import ./acting/show { Mood, Pose }
import ./acting/speech { Speech }
import ./lesson { Attempt }
import ./playback
import ./rules/mistake { main_mistake }
import ./rules/speed { Speed }

pub live teacher = match lesson.phase {
  :listening(_, _) => Pose { mood: :listening }
  else => playback.pose
}

pub live pupil = Pose { mood: @pupil_mood, hand: playback.pupil_hand }

live pupil_mood: Mood = match lesson.phase {
  :listening(_, _) | :duetting(_, _) => :drumming
  :bowing(_, _) => :pleased
  :reviewing(attempt) if attempt.verdict.is_accepted() => :pleased
  :reviewing(_) if playback.pose.scene == :mimicking => :giddy
  else => :calm
}

live duet_slot = if lesson.phase is :duetting(duet, _) {
  duet.nearest_slot(lesson.duet_time)
} else {
  0
}

// Someone who has only chosen a speed still needs to hear who she is.
live has_met = lesson.notes.bananas > 0 or not lesson.notes.slips.is_empty()

pub live words: Speech = match lesson.phase {
  :welcome => speech.greeting(has_met: @has_met)
  :calling(exercise, _) => speech.introduce(exercise)
  :listening(exercise, _) => speech.invite(exercise, lesson.was_false_start)
  :paused(_) => speech.waiting()
  :reviewing(attempt) => comment_on(attempt)
  :duetting(duet, _) => speech.conduct(duet.player_at(min(@duet_slot, duet.last_slot())))
  :bowing(duet, tally) => speech.applaud(duet, tally)
}

pub type Topic = slip | speed
pub data News { key topic: Topic, words: Text }

// What an answer has changed. Each piece has a line of its own, which stays up beside all else that
// she says of that answer.
pub live news: List<News> = if lesson.phase is :reviewing(attempt) {
  news_of(attempt, lesson.notes.pacing.speed)
} else {
  []
}

fn news_of(attempt: Attempt, her_speed: Speed) -> List<News> {
  var pieces = List<News>()
  if attempt.changes.crossed_off is some(slip) {
    pieces.push(News { topic: :slip, words: speech.cross_off(slip) })
  }

  // A choice may have undone her change of speed since.
  if attempt.changes.new_speed == her_speed {
    pieces.push(News { topic: :speed, words: speech.change_speed(attempt.speed, her_speed) })
  }

  pieces
}

fn comment_on(attempt: Attempt) -> Speech {
  if main_mistake(attempt.verdict.mistakes) is some(mistake) {
    return speech.review(attempt.exercise.phrase, mistake, playback.pose.scene)
  }

  praise = speech.praise(attempt.exercise, attempt.verdict, attempt.mastered)
  if lesson.is_duet_due { Speech { ..praise, detail: speech.duet_offer } } else { praise }
}
