const two_naps = Phrase { figures: [:nap, :nap] }
const two_apes = Phrase { figures: [:big_ape, :big_ape] }

fn answer_of(times: [Int]) -> Answer {
  var answer = Answer()
  for time in times { answer.tap(time) }
  answer
}

test "a bounce is one tap, and so is a press that's reported out of order" {
  expect answer_of([0, 49, 50, 20, 400]).taps == [0, 50, 400]
}

test "an answer stops growing at 32 taps" {
  expect answer_of(List.filled_by(50, i => i * 100)).taps.size == 32
}

test "she waits for ever for the first tap, and then for as long as the slowest right answer" {
  expect Answer().deadline(two_naps) is none
  expect answer_of([1000]).deadline(two_naps) == 1000 + 8 * 368 + 131
}

test "a slow player gets longer while there are taps still to come" {
  expect answer_of([0, 2000]).deadline(two_apes) == 4300
  expect answer_of([0, 2000]).deadline(two_naps) == 2000 + 4 * 640 + 131
}

test "after as many taps as beats, she waits out the longest gap unless the answer is right" {
  expect answer_of([0, 2000, 4000]).deadline(two_naps) == 4000 + 4 * 640 + 131
  expect answer_of([0, 800, 1200, 1600, 2400]).deadline(two_apes) == 2400 + 2 * 640 + 131
  expect answer_of([0, 640, 1280, 1920, 2560]).deadline(two_apes) == 2560 + 750
}
