import ../rules/judge { judge }
import ../rules/phrase { Figure }

test "a hole after a swallowed rest is drawn between its neighbors, and not under its beat" {
  phrase = Phrase { figures: [:fruit_salad, :nap, :fruit_salad] }
  chart = lined_up(phrase, judge(phrase, [0, 640, 960, 1280, 1920, 2880, 3200]))
  expect chart.dots.map(dot => dot.kind)
    == [:right, :right, :right, :right, :wrong, :right, :right, :hole]
  expect chart.dots[7].x == chart.cells[8].x
}

test "everything is drawn inside the score, whatever the answer" (phrase: Phrase, gaps: [u8]) {
  var taps = List<Int>()
  for gap in gaps[..min(gaps.size, 10)] { taps.push((taps.last() else 0) + 50 + Int(gap) * 8) }
  expect lined_up(phrase, judge(phrase, taps)).dots.all(dot => 0.0 < dot.x < 100.0)
}

test "each line runs from a beat to the thump that answered it" {
  phrase = Phrase { figures: [:nap, :big_ape] }
  chart = lined_up(phrase, judge(phrase, [0, 640, 1280, 1920]))
  expect chart.ties.map(tie => tie.hers) == [0, 4, 6, 8].map(slot => chart.cells[slot].x)[..]
  expect chart.ties.map(tie => tie.yours) == [0, 2, 4, 6].map(slot => chart.cells[slot].x)[..]
}

fn labels(take figures: List<Figure>, taps: [Int]) -> List<Text> {
  phrase = Phrase { figures }
  lined_up(phrase, judge(phrase, taps)).dots.filter(dot => dot.kind != :right).map(dot => dot.label)
}

test "a hurried answer has no marks of dragging, and a slow one has none of rushing" {
  expect labels([:big_ape, :coconut], [0, 320, 640, 960, 1280, 1600]) == ["too fast"]
  expect labels([:coconut, :mango], [0, 460, 910, 1650, 2140, 3430]) == ["too slow"]
  expect labels([:big_ape, :big_ape], [0, 440, 1400, 1920]) == ["too fast", "dropped"]
}

test "a hurried answer that speeds up a little still ends ahead of her" {
  phrase = Phrase { figures: [:nap, :coconut, :banana] }
  chart = lined_up(phrase, judge(phrase, [0, 627, 787, 1033, 1263, 1519, 1813, 1921]))
  expect chart.dots[7].label == "sped up" and chart.dots[7].x < chart.cells[12].x
}

// How long a gap lasts, as a percentage of hers.
type Share = Int where 30 <= it <= 200

test "an answer that's far from her tempo is marked and drawn on its own side of her" (
  phrase: Phrase,
  opening: Share,
  closing: Share,
  shakes: [i8],
) {
  beats = phrase.beats()
  var taps: List<Int> = [0]
  for i in 1..beats.size {
    share = opening + (closing - opening) * i / beats.size
    gap = (beats[i] - beats[i - 1]) * 320 * share / 100
    taps.push(taps[i - 1] + max(50, gap + Int(shakes.get(i) else 0)))
  }

  verdict = judge(phrase, taps)
  if not verdict.mistakes.any(mistake => mistake.fault.habit is :rushing | :dragging) { return }
  (first, last) = (verdict.pairs[0], verdict.pairs[verdict.pairs.size - 1])
  (yours, hers) = (last.time - first.time, (last.slot - first.slot) * 320)
  chart = lined_up(phrase, verdict)
  ending = slot_at(verdict.pace, last.time)
  if yours * 100 < hers * 85 {
    expect not chart.dots.any(dot => dot.label is "late" | "slowed" | "too slow")
    expect ending < F64(last.slot)
  } else if yours * 100 > hers * 115 {
    expect not chart.dots.any(dot => dot.label is "early" | "sped up" | "too fast")
    expect ending > F64(last.slot)
  }
}

// How far an odd thump is from its beat, and how far any other may be.
type Oddness = Int where 101 <= it <= 320
type Shake = Int where -100 <= it <= 100

// This goes by how the answer was played, and by what the player sees.
test "one odd thump is the only one that's marked, and it's drawn on the side where it fell" (
  phrase: Phrase,
  place: u8,
  oddness: Oddness,
  is_early: Bool,
  shakes: [Shake],
) {
  beats = phrase.beats()
  if beats.size == 2 { return }
  odd = 1 + Int(place) % (beats.size - 2)
  var taps = List.filled_by(beats.size, i => beats[i] * 320 + (shakes.get(i - 1) else 0))
  taps[odd] = beats[odd] * 320 + (if is_early { -oddness } else { oddness })

  // A thump can't overtake its neighbor, and one that's a little off may still be a right answer.
  verdict = judge(phrase, taps)
  if not (taps[odd - 1] < taps[odd] < taps[odd + 1]) or verdict.is_accepted() { return }

  chart = lined_up(phrase, verdict)
  expect chart.dots.map(dot => dot.kind)
    == List.filled_by(beats.size, i => if i == odd { DotKind.wrong } else { :right })
  expect chart.ties.map(tie => tie.hers) == beats.map(slot => chart.cells[slot].x)
  (dot, beat) = (chart.dots[odd], chart.cells[beats[odd]])
  if is_early {
    expect dot.label is "early" | "rest cut short" and dot.x < beat.x
  } else {
    expect dot.label == "late" and dot.x > beat.x
  }
}
