// Everything that Mabel says.
import ./show { Scene }
import ../rules/duet { Duet, Player, Tally }
import ../rules/exercise { Exercise }
import ../rules/mistake { Habit, Mistake }
import ../rules/phrase { Figure, Phrase }
import ../rules/slip { Slip }
import ../rules/speed { Speed }
import ../rules/steady { her_pulse }
import ../rules/verdict { Verdict }

pub data Speech { headline: Text, detail: Text }

pub fn greeting(has_met: Bool) -> Speech {
  if has_met {
    return Speech { headline: "There you are.", detail: "I kept my notes. Shall we go on?" }
  }

  Speech {
    headline: "No rhythm? Nonsense.",
    detail: "I'm Mabel. I beat a few thumps, and you copy them with one button. Turn your sound on. I have all day.",
  }
}

pub fn waiting() -> Speech {
  Speech { headline: "I'll wait.", detail: "We'll take it from the top when you're back." }
}

pub fn introduce(exercise: Exercise) -> Speech {
  match (exercise.purpose, exercise.target) {
    (:lesson(topic), none) => Speech {
      headline: "Listen: {topic.title}.",
      detail: "Say the words along with me. It helps.",
    }
    (:lesson(topic), some(slip)) => Speech {
      headline: "Listen: {topic.title}.",
      detail: "I've worked in some {slip.figure.title}, where you once {slip.fault.habit.deed}.",
    }
    (:cure, some(slip)) => Speech {
      headline: "I made this one for you.",
      detail: remedy(slip.fault.habit),
    }
    (:cure, none) => panic("a cure always has a target")
  }
}

table remedy(habit: Habit) -> Str {
  :rushing    => "Big plain steps, and a shaker to walk beside. Nobody is chasing us."
  :dragging   => "It keeps rolling, and so does the shaker. Let it carry you."
  :dropping   => "The beat you dropped keeps coming round, and I'll hit it harder."
  :swallowing => "The shaker goes on through the rest, so you can hear how long it is."
  :adding     => "Lots of room in this one. Leave the gaps empty."
}

pub fn invite(exercise: Exercise, was_false_start: Bool) -> Speech {
  if was_false_start {
    return Speech {
      headline: "Just the one?",
      detail: "That didn't count. Play the whole phrase, whenever you're ready.",
    }
  }

  slip = exercise.target else return Speech {
    headline: "Your turn.",
    detail: "Start whenever you like. One thump for each of my dots.",
  }

  Speech { headline: "Your turn.", detail: tip(slip.fault.habit) }
}

table tip(habit: Habit) -> Str {
  :rushing    => "Breathe out first. Let each thump come to you."
  :dragging   => "Keep your hand close to the button, and keep going."
  :dropping   => "Say every word out loud. One word, one thump."
  :swallowing => "Say “shh” out loud in each rest, and hold your hand still."
  :adding     => "If there's no word, there's no thump."
}

pub fn praise(exercise: Exercise, verdict: Verdict, mastered: Figure?) -> Speech {
  headline = if mastered is some(figure) {
    "You've mastered {figure.title}!"
  } else if exercise.purpose == :cure {
    "Cured!"
  } else {
    "That's it!"
  }

  percent = percent_faster(verdict.pace.pulse)
  detail = if percent.abs() < 4 {
    "Every thump in its place, and right at my tempo."
  } else {
    "About {percent.abs()}% {if percent > 0 { "quicker" } else { "slower" }} than me, but steady, and steady is what counts."
  }

  Speech { headline, detail }
}

fn percent_faster(pulse: Int) -> Int { (her_pulse * 100 + pulse / 2) / pulse - 100 }

// The diagnosis stays up all through her replay, while the headline follows the scene.
pub fn review(phrase: Phrase, mistake: Mistake, scene: Scene) -> Speech {
  headline = match scene {
    :opening => "Aha. {mistake.fault.habit.title}."
    :mimicking => "You went like this…"
    :modeling => "…and I go like this."
    :ending => "I know just the cure."
  }

  Speech { headline, detail: diagnosis(phrase, mistake) }
}

fn diagnosis(phrase: Phrase, mistake: Mistake) -> Text {
  beat = name_beat(phrase, phrase.beats().last_where(slot => slot <= mistake.slot) else 0)
  match mistake.fault {
    :early => "You pounced on {beat} before it was ripe."
    :speeding_up => "You got faster and faster, like a melon rolling downhill."
    :too_fast => "That was a lot faster than mine. Is there a leopard?"
    :late => "You kept {beat} waiting."
    :slowing_down => "You got slower and slower. I nearly made a nest."
    :too_slow => "That was a lot slower than mine. Moss grew on me."
    :dropped => "You dropped {beat}. It happens to all of us."
    :rest_cut_short => "You gulped down the rest after {beat}. Silence takes time too."
    :rest_filled => "You thumped in the rest after {beat}. That one's for keeping still."
    :extra => "An extra thump sneaked in beside {beat}."
  }
}

// Such as “NUT”, or the second “CO” if the phrase has more than one.
fn name_beat(phrase: Phrase, slot: Int) -> Text {
  word = phrase.word_at(slot)
  alike = phrase.beats().filter(other => phrase.word_at(other) == word)
  if alike.size == 1 { return "“{word}”" }
  "the {ordinals[alike.count(other => other < slot)]} “{word}”"
}

// A word comes at most twice in a figure, and a phrase has at most four of those.
const ordinals = ["first", "second", "third", "fourth", "fifth", "sixth", "seventh", "eighth"]

pub fn cross_off(slip: Slip) -> Text {
  "I'm crossing off that you {slip.fault.habit.deed} in {slip.figure.title}."
}

pub fn change_speed(from: Speed, to: Speed) -> Text {
  if to.pulse > from.pulse {
    "No hurry. I'll slow down to a {to.title}."
  } else {
    "You're ready. I'll speed up to a {to.title}."
  }
}

pub const duet_offer = "Now I can make us a duet, out of every figure that you've mastered."

pub fn conduct(player: Player?) -> Speech {
  match player {
    none => Speech {
      headline: "Our duet!",
      detail: "I call, you echo. This time, keep to my tempo: thump as your dots cross the line.",
    }
    some(:mabel) => Speech { headline: "Me…", detail: "Listen closely. You're next." }
    some(:pupil) => Speech { headline: "You!", detail: "Every thump that lands rings a note." }
    some(:both) => Speech { headline: "Together!", detail: "Everything you know, all in a row." }
  }
}

pub fn applaud(duet: Duet, tally: Tally) -> Speech {
  (landed, beats) = (tally.landed.size, duet.pupil_beats().size)

  // Hammering the button lands every beat, so the extra thumps count against it.
  headline = if landed == beats and tally.extras == 0 {
    "Flawless. No rhythm, was it?"
  } else if (landed - tally.extras) * 3 >= beats * 2 {
    "That was music."
  } else {
    "The forest has heard worse."
  }

  extras = if tally.extras > 0 {
    ", with {tally.extras.with_noun("thump", "thumps")} to spare"
  } else {
    ""
  }

  Speech { headline, detail: "You landed {landed} of your {beats} beats{extras}." }
}
