import random
import ./mistake { Fault, Habit, main_mistake }
import ./phrase { Figure }

// CO CO NUT, NAP shh, FRUIT SA LAD, HOO! Its beats are at 0 1 2 4 8 10 11 12.
const lunch = Phrase { figures: [:coconut, :nap, :fruit_salad] }

fn faults(taps: [Int]) -> List<(Fault, Int)> {
  judge(lunch, taps).mistakes.map(mistake => (mistake.fault, mistake.slot))
}

fn played(phrase: Phrase, pulse: Int) -> List<Int> { phrase.beats().map(slot => slot * pulse) }

fn phrases_of_three() -> List<Phrase> {
  Figure.all.flat_map(a => Figure.all.flat_map(b => Figure.all.map(c => Phrase {
    figures: [a, b, c],
  })))
}

test "a steady answer is accepted at a slightly different tempo, but not at a very different one" {
  expect faults(played(lunch, 272)) == []
  expect faults(played(lunch, 368)) == []
  expect faults(played(lunch, 230)).map(found => found.0) == [:too_fast]
  expect faults(played(lunch, 420)).map(found => found.0) == [:too_slow]
}

test "in every phrase, one missing tap in the middle is blamed on its own beat" {
  for phrase in phrases_of_three() {
    for index in 1..phrase.beats().size - 1 {
      verdict = judge(phrase, without(played(phrase, 300), index))
      expect verdict.mistakes == [Mistake { fault: :dropped, slot: phrase.beats()[index] }]
      expect verdict.pairs.all(pair => pair.time == pair.slot * 300)
    }
  }
}

test "a missing first or last tap is one mistake too" {
  expect faults(played(lunch, 320)[1..]) == [(:dropped, 0)]
  expect faults(played(lunch, 320)[..7]) == [(:dropped, 12)]
}

test "a missing tap that's skipped over, with no gap left for it, doesn't spoil the rest" {
  expect faults([0, 320, 640, 1280, 2560, 2880, 3200]) == [(:dropped, 8)]
  crawl = Phrase { figures: [:big_ape, :caterpillar, :big_ape] }
  expect judge(crawl, [0, 640, 1280, 1600, 1920, 2240, 2880, 3520]).mistakes
    == [Mistake { fault: :dropped, slot: 7 }]
}

test "one tap that's early or late is one mistake" {
  expect faults([0, 320, 640, 1110, 2560, 3200, 3520, 3840]) == [(:early, 4)]
  expect faults([0, 320, 640, 1280, 2560, 3370, 3520, 3840]) == [(:late, 10)]
}

test "coming in early and carrying on from there is one mistake" {
  expect faults([0, 320, 640, 1280, 2560, 2900, 3220, 3540]) == [(:early, 10)]
}

test "a rest that's cut short or thumped in is swallowed" {
  expect faults([0, 320, 640, 1280, 1920, 2560, 2880, 3200]) == [(:rest_cut_short, 6)]
  expect faults([0, 320, 640, 1280, 1920, 2560, 3200, 3520, 3840]) == [(:rest_filled, 6)]
}

test "an extra tap outside a rest is only extra" {
  expect faults([0, 320, 640, 960, 1280, 2560, 3200, 3520, 3840]) == [(:extra, 2)]
  expect faults([0, 320, 640, 1280, 2560, 3200, 3520, 3840, 4160]) == [(:extra, 12)]
}

test "a tempo that slides is one mistake" {
  expect faults(lunch.beats().map(slot => slot * 330 - slot * slot * 6)) == [(:speeding_up, 12)]
  expect faults(lunch.beats().map(slot => slot * 310 + slot * slot * 7)) == [(:slowing_down, 12)]
}

test "different mistakes in one answer are each counted once" {
  expect faults([0, 640, 1280, 1920, 2560, 2880, 3200]) == [(:dropped, 1), (:rest_cut_short, 6)]
  expect faults([0, 640, 1280, 2560, 3520, 3840]) == [(:dropped, 1), (:dropped, 10)]
}

test "any taps at all get a verdict whose mistakes lie inside the phrase" (
  phrase: Phrase,
  gaps: [u8],
) {
  var taps = List<Int>()
  for gap in gaps[..min(gaps.size, 12)] { taps.push((taps.last() else 0) + 1 + Int(gap) * 6) }
  verdict = judge(phrase, taps)
  expect verdict.pairs.size + verdict.extras.size == taps.size
  expect verdict.mistakes.all(mistake => 0 <= mistake.slot <= phrase.last_slot())
}

// The taps of someone who has this habit, before their hands shake, or none if the phrase gives no
// room for it.
fn with_habit(phrase: Phrase, habit: Habit, pulse: Int, edit rng: random.Rng) -> List<Int>? {
  beats = phrase.beats()
  match habit {
    :rushing => beats.map(slot => slot * pulse - slot * slot * 6)
    :dragging => beats.map(slot => slot * pulse + slot * slot * 7)
    :dropping => without(played(phrase, pulse), rng.below(beats.size))
    :swallowing => {
      rest = try rng.choice(phrase.rests())
      beats.map(slot => slot * pulse - if slot > rest { pulse * 3 / 2 } else { 0 })
    }
    :adding => (played(phrase, pulse) + [beats[rng.below(beats.size)] * pulse + 130]).sorted()
  }
}

test "she names the habit of a player with shaky hands at least nine times in ten" {
  set_time_limit(120s)
  var rng = random.new(7)
  for habit in Habit.all {
    var tries = 0, named = 0
    for phrase in phrases_of_three() {
      taps = with_habit(phrase, habit, rng.between(300, 340), edit rng) else continue
      verdict = judge(phrase, taps.map(time => time + rng.between(-35, 35)))
      tries += 1
      if main_mistake(verdict.mistakes)?.fault.habit == habit { named += 1 }
    }

    expect named * 10 >= tries * 9
  }
}
