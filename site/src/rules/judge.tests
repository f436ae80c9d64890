import random
import ./helpers { phrases_of_three }
import ./mistake { Fault, Habit, Mistake, main_mistake }
import ./phrase { Figure }
import ./samples { coconut_nap, lunch, two_apes, two_naps }
import ./steady { without }

// BIG APE NAP shh HOO! She plays it at 0 640 1280 2560.
const ape_nap = Phrase { figures: [:big_ape, :nap] }

// NAP shh BIG APE HOO! She plays it at 0 1280 1920 2560.
const nap_ape = Phrase { figures: [:nap, :big_ape] }

fn faults(taps: [Int]) -> List<(Fault, Int)> { faults_in(lunch, taps) }

fn faults_in(phrase: Phrase, taps: [Int]) -> List<(Fault, Int)> {
  judge(phrase, taps).mistakes.map(mistake => (mistake.fault, mistake.slot))
}

fn played(phrase: Phrase, pulse: Int) -> List<Int> { phrase.beats().map(slot => slot * pulse) }

test "a steady answer is accepted at a slightly different tempo, but not at a very different one" {
  expect faults(played(lunch, 272)) == []
  expect faults(played(lunch, 368)) == []
  expect faults(played(lunch, 230)).map(found => found.0) == [:too_fast]
  expect faults(played(lunch, 420)).map(found => found.0) == [:too_slow]
}

test "in every phrase, one missing tap in the middle is blamed on its own beat" {
  pulse = each(272, 300, 368)
  for phrase in phrases_of_three() {
    for index in 1..phrase.beats().size - 1 {
      verdict = judge(phrase, without(played(phrase, pulse), index))
      expect verdict.mistakes == [Mistake { fault: :dropped, slot: phrase.beats()[index] }]
      expect verdict.pairs.all(pair => pair.time == pair.slot * pulse)
    }
  }
}

test "down to half her tempo, a missing tap in the middle is the only dropped beat" {
  set_time_limit(120s)
  pulse = each(400, 640)
  for phrase in Figure.all.flat_map(a => Figure.all.map(b => Phrase { figures: [a, b] })) {
    for index in 1..phrase.beats().size - 1 {
      verdict = judge(phrase, without(played(phrase, pulse), index))
      expect verdict.pairs.map(pair => pair.slot) == without(phrase.beats(), index)
      expect verdict.mistakes.map(mistake => mistake.fault) == [:dropped, :too_slow]
    }
  }
}

test "a missing first or last tap is one mistake too" {
  expect faults(played(lunch, 320)[1..]) == [(:dropped, 0)]
  expect faults(played(lunch, 320)[..7]) == [(:dropped, 12)]
}

test "in an even run of beats, she blames the last for a missing end" {
  expect faults_in(two_apes, [0, 640, 1280, 1920]) == [(:dropped, 8)]
}

test "a missing tap that's skipped over, with no gap left for it, doesn't spoil the rest" {
  expect faults([0, 320, 640, 1280, 2560, 2880, 3200]) == [(:dropped, 8)]
  crawl = Phrase { figures: [:big_ape, :caterpillar, :big_ape] }
  expect judge(crawl, [0, 640, 1280, 1600, 1920, 2240, 2880, 3520]).mistakes
    == [Mistake { fault: :dropped, slot: 7 }]
}

test "one tap that's early or late is one mistake" {
  expect faults([0, 320, 640, 1110, 2560, 3200, 3520, 3840]) == [(:early, 4)]
  expect faults([0, 320, 640, 1280, 2560, 3370, 3520, 3840]) == [(:late, 10)]
}

test "one odd thump is the only mistake when the others are near hers" {
  expect faults_in(nap_ape, [0, 1100, 1920, 2560]) == [(:early, 4)]
  expect faults_in(nap_ape, [0, 1460, 1920, 2560]) == [(:late, 4)]
  expect faults_in(ape_nap, [0, 640, 1500, 2560]) == [(:late, 4)]
}

test "an odd thump that's 200 ms early after a rest has cut it short, and one may be 320 ms off" {
  expect faults_in(two_naps, [0, 1081, 2560]) == [(:early, 4)]
  expect faults_in(two_naps, [0, 1080, 2560]) == [(:rest_cut_short, 2)]
  expect faults_in(two_naps, [0, 1600, 2560]) == [(:late, 4)]
}

test "beside an odd thump, the others may be 100 ms from hers and no more" {
  expect faults_in(nap_ape, [0, 1100, 2020, 2560]) == [(:early, 4)]
  expect faults_in(nap_ape, [0, 1100, 2021, 2560]) == [(:late, 6)]
}

test "a slip that's carried on from has no odd thump, and nor has a right answer" {
  expect faults_in(nap_ape, [0, 1280, 1680, 2320]) == [(:early, 6)]
  expect faults_in(two_apes, [0, 640, 1390, 1920, 2560]) == []
}

test "coming in early and carrying on from there is one mistake" {
  expect faults([0, 320, 640, 1280, 2560, 2900, 3220, 3540]) == [(:early, 10)]
}

test "a rest that's cut short or thumped in is swallowed" {
  expect faults([0, 320, 640, 1280, 1920, 2560, 2880, 3200]) == [(:rest_cut_short, 6)]
  expect faults([0, 320, 640, 1280, 1920, 2560, 3200, 3520, 3840]) == [(:rest_filled, 6)]
}

test "an extra tap outside a rest is only extra" {
  expect faults([0, 320, 640, 960, 1280, 2560, 3200, 3520, 3840]) == [(:extra, 2)]
  expect faults([0, 320, 640, 1280, 2560, 3200, 3520, 3840, 4160]) == [(:extra, 12)]
}

test "an extra tap that's close to two paired ones goes to the nearer, or on a tie to the first" {
  coconuts = Phrase { figures: [:coconut, :coconut] }
  expect faults_in(coconuts, [0, 141, 280, 560, 1120, 1400, 1680, 2240]) == [(:extra, 1)]
  expect faults_in(coconuts, [0, 140, 280, 560, 1120, 1400, 1680, 2240]) == [(:extra, 0)]
}

test "an extra tap goes past a dropped beat to the next that's paired" {
  expect faults([0, 320, 640, 2490, 2560, 3200, 3520, 3840]) == [(:dropped, 4), (:extra, 8)]
}

test "a tap that she finds in a rest stays there, however soon the next one comes" {
  expect faults_in(Phrase { figures: [:tiptoe, :big_ape] }, [0, 720, 870, 1280, 1920, 2560])
    .has((:rest_filled, 2))
}

test "thumps in a hesitation before NAP aren't in the rest that comes after it" {
  expect faults_in(coconut_nap, [0, 320, 640, 1700, 2000, 2800, 4080])
    == [(:extra, 2), (:extra, 2), (:late, 4)]
}

test "a tempo that slides is one mistake" {
  expect faults(lunch.beats().map(slot => slot * 330 - slot * slot * 6)) == [(:speeding_up, 12)]
  expect faults(lunch.beats().map(slot => slot * 310 + slot * slot * 7)) == [(:slowing_down, 12)]
}

test "a hurried answer that eases off is too fast, and a slow one that picks up is too slow" {
  expect faults_in(two_apes, [0, 440, 910, 1400, 1920]) == [(:too_fast, 8)]
  expect faults_in(two_apes, [0, 960, 1870, 2730, 3520]) == [(:too_slow, 8)]
}

test "no tap of a hurried answer is late, and no tap of a slow one is early" {
  expect faults_in(Phrase { figures: [:big_ape, :coconut] }, [0, 320, 640, 960, 1280, 1600])
    == [(:too_fast, 2)]
  expect faults_in(Phrase { figures: [:coconut, :mango] }, [0, 460, 910, 1650, 2140, 3430])
    == [(:too_slow, 5)]
}

test "a hurried answer with a missing tap has two mistakes, and she names the dropped beat" {
  taps = [0, 440, 1400, 1920]
  expect faults_in(two_apes, taps) == [(:dropped, 4), (:too_fast, 8)]
  expect main_mistake(judge(two_apes, taps).mistakes)?.fault == :dropped
}

test "an answer that's only short of a rest has swallowed it, and isn't rushed" {
  expect faults_in(ape_nap, [0, 640, 1280, 1920]) == [(:rest_cut_short, 6)]
  expect faults_in(Phrase { figures: [:nap, :big_ape] }, [0, 700, 1280, 1950])
    == [(:rest_cut_short, 2)]
}

test "from 85% to 115% of her time, a tempo may slide either way" {
  expect faults_in(two_apes, [0, 520, 1160, 1920, 2800]) == [(:slowing_down, 8)]
  expect faults_in(two_apes, [0, 760, 1400, 1920, 2320]) == [(:speeding_up, 8)]
}

test "exactly 85% and 115% of her time aren't far from it, and a millisecond beyond is" {
  expect faults_in(two_apes, [0, 544, 1088, 1632, 2176]) == []
  expect faults_in(two_apes, [0, 736, 1472, 2208, 2944]) == []
  expect faults_in(two_apes, [0, 400, 900, 1490, 2176]) == [(:slowing_down, 8)]
  expect faults_in(two_apes, [0, 400, 900, 1490, 2175]) == [(:too_fast, 4)]
  expect faults_in(two_apes, [0, 880, 1660, 2350, 2944]) == [(:speeding_up, 8)]
  expect faults_in(two_apes, [0, 880, 1660, 2350, 2945]) == [(:too_slow, 4)]
}

test "different mistakes in one answer are each counted once" {
  expect faults([0, 640, 1280, 1920, 2560, 2880, 3200]) == [(:dropped, 1), (:rest_cut_short, 6)]
  expect faults([0, 640, 1280, 2560, 3520, 3840]) == [(:dropped, 1), (:dropped, 10)]
}

test "a missing tap and an odd one are two mistakes, and spoil no other tap" {
  expect faults_in(two_apes, [0, 1280, 1700, 2560]) == [(:dropped, 2), (:early, 6)]
  expect faults_in(two_apes, [0, 440, 1280, 2560]) == [(:dropped, 6), (:early, 2)]
  expect faults_in(two_apes, [0, 840, 1280, 2560]) == [(:dropped, 6), (:late, 2)]
  expect faults_in(two_apes, [0, 1400, 1860, 2800]) == [(:dropped, 2), (:early, 6)]
}

test "an odd tap between two unanswered beats goes to the nearer" {
  expect faults_in(ape_nap, [0, 1070, 2560]) == [(:dropped, 2), (:early, 4)]
  expect faults_in(ape_nap, [0, 961, 2560]) == [(:dropped, 2), (:early, 4)]
  expect faults_in(ape_nap, [0, 959, 2560]) == [(:dropped, 4), (:late, 2)]
}

test "beside an odd tap, the others get the tempos and the leeway of a right answer" {
  expect faults_in(two_apes, [0, 1088, 1440, 2176]) == [(:dropped, 2), (:early, 6)]
  expect faults_in(two_apes, [0, 1472, 2400, 2944]) == [(:dropped, 2), (:late, 6)]
  expect faults_in(two_apes, [0, 1410, 1700, 2560]) == [(:dropped, 2), (:early, 6)]
  expect faults_in(two_apes, [0, 1411, 1700, 2560]) == [(:dropped, 2), (:early, 6), (:late, 8)]
}

test "a tap between two answered beats isn't taken past them for a try at a missed one" {
  expect faults_in(Phrase { figures: [:coconut, :big_ape] }, [0, 320, 480, 640, 2560])
    == [(:dropped, 4), (:dropped, 6), (:extra, 1)]
}

test "a reading that has only two mistakes stands" {
  expect faults_in(ape_nap, [0, 1280, 2240]) == [(:dropped, 2), (:rest_cut_short, 6)]
  expect faults_in(ape_nap, [0, 850, 2560]) == [(:dropped, 0), (:too_slow, 8)]
}

test "a dropped beat with an extra thump is taken for shaky playing" {
  expect faults_in(Phrase { figures: [:big_ape, :coconut] }, [0, 640, 1280, 1920, 2240, 2560])
    == [(:late, 5), (:early, 8)]
}

test "any taps at all get a verdict whose mistakes lie inside the phrase" (
  phrase: Phrase,
  gaps: [u8],
) {
  var taps = List<Int>()
  for gap in gaps[..min(gaps.size, 12)] { taps.push((taps.last() else 0) + 1 + Int(gap) * 6) }
  verdict = judge(phrase, taps)
  expect verdict.pairs.size + verdict.extras.size == taps.size
  expect verdict.mistakes.all(mistake => 0 <= mistake.slot <= phrase.last_slot())
}

test "no taps at all, and taps at the two ends of the clock, still get a verdict" {
  expect faults([]) == lunch.beats().map(slot => (Fault.dropped, slot))
  expect judge(lunch, [-(1 << 52), 1 << 52]).extras == [1 << 52]
}

// The taps of someone who has this habit, before their hands shake, or none if the phrase gives no
// room for it.
fn with_habit(phrase: Phrase, habit: Habit, pulse: Int, edit rng: random.Rng) -> List<Int>? {
  beats = phrase.beats()
  match habit {
    :rushing => beats.map(slot => slot * pulse - slot * slot * 6)
    :dragging => beats.map(slot => slot * pulse + slot * slot * 7)
    :dropping => without(played(phrase, pulse), rng.below(beats.size))
    :swallowing => {
      rest = try rng.choice(phrase.rests())
      beats.map(slot => slot * pulse - if slot > rest { pulse * 3 / 2 } else { 0 })
    }
    :adding => (played(phrase, pulse) + [beats[rng.below(beats.size)] * pulse + 130]).sorted()
  }
}

test "she names the habit of a player with shaky hands at least nine times in ten" {
  set_time_limit(120s)
  var rng = random.new(7)
  for habit in Habit.all {
    var tries = 0, named = 0
    for phrase in phrases_of_three() {
      taps = with_habit(phrase, habit, rng.between(300, 340), edit rng) else continue
      verdict = judge(phrase, taps.map(time => time + rng.between(-35, 35)))
      tries += 1
      if main_mistake(verdict.mistakes)?.fault.habit == habit { named += 1 }
    }

    expect named * 10 >= tries * 9
  }
}

// This goes by how the answer was played, and not by how she lines it up.
test "a shaky player at a very different tempo is told so, and never the opposite" {
  set_time_limit(120s)
  var rng = random.new(7)
  for (pulse, habit, opposite) in [
    (240, Habit.rushing, Habit.dragging),
    (430, :dragging, :rushing),
  ] {
    for phrase in List.filled(400, two_apes) + phrases_of_three() {
      verdict = judge(phrase, played(phrase, pulse).map(time => time + rng.between(-45, 45)))
      expect main_mistake(verdict.mistakes)?.fault.habit == habit
      expect verdict.mistakes.all(mistake => mistake.fault.habit != opposite)
    }
  }
}
