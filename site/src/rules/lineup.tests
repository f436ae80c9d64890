// CO CO NUT, NAP, FRUIT SA LAD, HOO!
const beats = [0, 1, 2, 4, 8, 10, 11, 12]

fn paired_beats(taps: [Int]) -> List<Int> { line_up(beats, taps).pairs.map(pair => pair.slot) }

test "two missing taps leave the others on their own beats" {
  expect paired_beats([0, 640, 1280, 2560, 3520, 3840]) == [0, 2, 4, 8, 11, 12]
}

test "the taps after a rest that's left out stay on their own beats" {
  expect paired_beats([0, 320, 640, 1280, 1920, 2560, 2880, 3200]) == beats
}

test "an extra tap is left without a beat" {
  lineup = line_up(beats, [0, 320, 640, 1280, 1900, 2560, 3200, 3520, 3840])
  expect lineup.pairs.map(pair => pair.time) == [0, 320, 640, 1280, 2560, 3200, 3520, 3840]
}

test "a much faster answer is lined up at its own tempo" {
  lineup = line_up(beats, beats.map(slot => 700 + slot * 200))
  expect lineup.pulse == 200 and lineup.pairs.size == 8
}

test "an answer that trails off is taken as the start of the phrase" {
  expect line_up([0, 2, 4, 6, 8], [0, 640, 1280]).pairs.map(pair => pair.slot) == [0, 2, 4]
  expect paired_beats([]).is_empty()
}

test "pairs never cross or share a beat or a tap" (gaps: [u8]) {
  var taps: List<Int> = [0]
  for gap in gaps[..min(gaps.size, 10)] { taps.push(taps[taps.size - 1] + 1 + Int(gap) * 5) }
  pairs = line_up(beats, taps).pairs
  expect pairs.size > 0
  expect pairs.all(pair => beats.has(pair.slot) and taps.has(pair.time))
  for i in 1..pairs.size {
    expect pairs[i - 1].slot < pairs[i].slot and pairs[i - 1].time < pairs[i].time
  }
}
