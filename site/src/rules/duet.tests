import ./answer { Answer }
import ./helpers { flawless }

fn first_duet() -> Duet {
  compose(flawless(4), 0) else panic("two figures make a duet")
}

fn tally_of(taps: [Int]) -> Tally {
  var tally = Tally()
  for time in taps { _ = tally.tap(first_duet(), time) }
  tally
}

test "there's no duet until two figures are mastered" { expect compose(flawless(3), 0) is none }

test "the player echoes each of her calls, and then they play together" {
  duet = first_duet()
  expect duet.turns.map(turn => turn.player.name[..1]).join("") == "mmppmmppbbbb"
  expect duet.pupil_beats()[..10] == [8, 10, 12, 13, 14, 24, 25, 26, 28, 30]
  expect duet.pupil_beats().size == 21 and duet.pupil_beats().last() == 48
}

test "an echo is always the same as its call" (luck: Size) {
  turns = (compose(flawless(16), luck) else panic("no duet")).turns
  for i, turn in turns {
    if turn.player == :pupil {
      expect turns[i - 2] == Turn { figure: turn.figure, player: :mabel }
    }
  }
}

test "one missing tap costs one beat" {
  beats = first_duet().pupil_beats()
  for missing in beats {
    played = beats.filter(slot => slot != missing)
    tally = tally_of(played.map(slot => slot * 320 + 100))
    expect tally.landed == played and tally.extras == 0
  }
}

test "a second tap on a beat is extra, as is one out of reach, but not one on her turn" {
  tally = tally_of([-500, 0, 640, 2430, 2600, 3331])
  expect tally.landed == [8] and tally.extras == 2
}

test "hammering all through lands each of the player's beats once, and none of hers" {
  tally = tally_of(List.filled_by(240, i => i * 80 - 1600))
  expect tally.landed == first_duet().pupil_beats()

  // The player has 33 slots, and each gets four taps.
  expect tally.extras == 33 * 4 - 21
}

test "a duet hears the same thumps in any presses as a lesson does" (gaps: [u8]) {
  // The player's first beat is at 2560.
  var presses: List<Int> = [2300]
  for i, gap in gaps[..min(gaps.size, 31)] { presses.push(presses[i] + Int(gap)) }
  var answer = Answer(:trot)
  for time in presses { answer.tap(time) }
  expect tally_of(presses) == tally_of(answer.taps)
}
