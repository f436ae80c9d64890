import ./samples { two_apes, two_naps }

fn answer_of(times: [Int], speed: Speed = :trot) -> Answer {
  var answer = Answer(speed)
  for time in times { answer.tap(time) }
  answer
}

test "a bounce is one tap, and so is a press that's reported out of order" {
  expect answer_of([0, 49, 50, 20, 400]).taps == [0, 50, 400]
}

test "an answer stops growing at 32 taps" {
  expect answer_of(List.filled_by(50, i => i * 100)).taps.size == 32
}

test "she waits for ever for the first tap, and then for as long as the slowest right answer" {
  expect Answer(:trot).deadline(two_naps) is none
  expect answer_of([1000]).deadline(two_apes) == 1000 + 8 * 368 + 131
}

test "a slow player gets longer while there are taps still to come" {
  expect answer_of([0, 700, 1400, 2000]).deadline(two_apes) == 4300
  expect answer_of([0, 2000]).deadline(two_naps) == 2000 + 4 * 640 + 131
}

test "with two or more taps to come, she waits out a missed beat at half her tempo" {
  expect answer_of([0, 2000]).deadline(two_apes) == 2000 + 4 * 640 + 131
  expect answer_of([1000]).deadline(two_naps) == 1000 + 8 * 640 + 131
}

test "after as many taps as beats, she waits out the longest gap unless the answer is right" {
  expect answer_of([0, 2000, 4000]).deadline(two_naps) == 4000 + 4 * 640 + 131
  expect answer_of([0, 800, 1200, 1600, 2400]).deadline(two_apes) == 2400 + 2 * 640 + 131
  expect answer_of([0, 640, 1280, 1920, 2560]).deadline(two_apes) == 2560 + 750
}

test "a bounce is 50 ms at every speed" {
  expect answer_of([0, 49, 50], speed: each(Speed.walk, Speed.stroll)).taps == [0, 50]
}

test "she waits longer in proportion" {
  expect answer_of([1000], speed: :stroll).deadline(two_apes) == 1000 + 8 * 552 + 197
  expect answer_of([1000], speed: :stroll).deadline(two_naps) == 1000 + 8 * 960 + 197
  expect answer_of([0, 2500], speed: :walk).deadline(two_apes) == 2500 + 4 * 800 + 164
  expect answer_of([0, 800, 1600, 2500], speed: :walk).deadline(two_apes) == 2500 + 2875
  expect answer_of([0, 960, 1920, 2880, 3840], speed: :stroll).deadline(two_apes) == 3840 + 1125
}

// Gaps that are never a bounce.
type Gap = Int where 50 <= it <= 1500

test "a verdict is that of the times from the first thump, scaled and rounded" (
  phrase: Phrase,
  speed: Speed,
  start: u32,
  gaps: [Gap; 6],
) {
  times = List.filled_by(7, i => gaps[..i].sum())
  scaled = times.map(time => (F64(time) * 320.0 / F64(speed.pulse)).round().to_int_clamped(0, 9000))
  verdict = answer_of(times.map(time => start + time), speed: speed).verdict(phrase)
  expected = judge(phrase, scaled)
  expect verdict.mistakes == expected.mistakes and verdict.pace.pulse == expected.pace.pulse
  expect verdict.pairs.map(pair => pair.time - start) == expected.pairs.map(pair => pair.time)
}
