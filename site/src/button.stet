// What the big button is for just now. Its label, its look and what a press does all follow from
// that.
import ./lesson
import ./sound/speaker { Speaker }

// A drum is waiting to be played. A resting button thumps too, though it's not the player's turn.
// An offer has her go on, and doesn't thump.
pub type Role = drum | resting | offer

pub table Job | label: Str      | role: Role {
  thump       | "Thump"         | :drum
  listen      | "Listen…"       | :resting
  settle      | "…"             | :resting
  start       | "Start"         | :offer
  next        | "Next"          | :offer
  cure        | "Hear the cure" | :offer
  duet        | "Play our duet" | :offer
  carry_on    | "Carry on"      | :offer
}

pub live job: Job = match lesson.phase {
  :welcome => :start
  :calling(_, _) => :listen
  :listening(_, _) | :duetting(_, _) => :thump
  :paused(_) => :carry_on
  _ if lesson.is_settling => :settle
  _ if lesson.is_duet_due => :duet
  :reviewing(attempt) if not attempt.verdict.is_accepted() => :cure
  :reviewing(_) | :bowing(_, _) => :next
}

// A whole press. A finger's comes in two halves, which are `push` and then `go_on`.
pub fn press(time: Int) {
  push(time)
  go_on(time)
}

// The button goes down, and thumps unless it's an offer.
pub fn push(time: Int) {
  Speaker.wake()

  // Either of these can change its job, and so they come first.
  lesson.catch_up(time)
  lesson.take_cue(time)
  if @job.role != :offer { lesson.thump(time) }
}

// Has her play what the button offers, if anything.
pub fn go_on(time: Int) {
  match @job {
    :thump | :listen | :settle => {}
    :start | :next | :cure => lesson.play_next(time)
    :duet => lesson.start_duet(time)
    :carry_on => lesson.repeat(time)
  }
}
