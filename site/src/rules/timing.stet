// Says what's wrong with the timing of taps that have been lined up but don't keep time.
import ./lineup { Lineup, Pair, Pulse }
import ./mistake { Fault, Mistake }
import ./phrase { Phrase }
import ./steady { Slot, end_of_time, her_pulse, is_rising, longest_pulse, shortest_pulse }

// A gap that's wrong by no more than this isn't worth a remark of its own.
const slack = 110

// A rest counts as swallowed once about two thirds of a slot has gone from it.
const swallowed_by = 200

// The stretch between two taps that follow each other. `error` is how much too long it was.
pub data Gap { from: Slot, to: Slot, error: Int } where -3 * end_of_time <= error <= 3 * end_of_time

// One account of an answer. `pulse` is the tempo that it set out at, and `unexplained` is the sum
// of the squares of the errors that its mistakes don't account for.
pub data Story { mistakes: List<Mistake>, pulse: Pulse, unexplained: F64 = 0.0 }

// A story pays for each mistake as it would for leaving 90 ms unexplained.
fn Story.cost(self) -> F64 { @unexplained + F64(max(@mistakes.size, 1)) * square(90.0) }

// Whether the time from the first paired tap to the last is under 85% of hers between those beats.
pub spec fn is_much_faster(pairs: [Pair]) -> Bool {
  pairs.size >= 2 and time_taken(pairs) * 100 < her_time(pairs) * 85
}

spec fn is_much_slower(pairs: [Pair]) -> Bool {
  pairs.size >= 2 and time_taken(pairs) * 100 > her_time(pairs) * 115
}

spec fn time_taken(pairs: [Pair]) -> Int { pairs[pairs.size - 1].time - pairs[0].time }
spec fn her_time(pairs: [Pair]) -> Int { (pairs[pairs.size - 1].slot - pairs[0].slot) * 320 }

pub spec fn never_blames_the_opposite(pairs: [Pair], mistakes: [Mistake]) -> Bool {
  every mistake in mistakes {
    not (is_much_faster(pairs) and mistake.fault.habit == :dragging)
      and not (is_much_slower(pairs) and mistake.fault.habit == :rushing)
  }
}

// A rest that's cut short is reason enough for an answer to be over too soon.
pub spec fn blames_the_tempo(pairs: [Pair], mistakes: [Mistake]) -> Bool {
  if is_much_faster(pairs) {
    any mistake in mistakes {
      mistake.fault.habit == :rushing or mistake.fault == :rest_cut_short
    }
  } else if is_much_slower(pairs) {
    any mistake in mistakes { mistake.fault.habit == :dragging }
  } else {
    true
  }
}

spec fn is_mistiming_in(phrase: Phrase, mistake: Mistake) -> Bool {
  mistake.lies_in(phrase) and mistake.fault is not :dropped | :extra | :rest_filled
}

pub fn explain_timing(phrase: Phrase, lineup: Lineup) -> Story {
  require lineup.pairs.size >= 2 and lineup.pairs[0].slot < lineup.pairs[lineup.pairs.size - 1].slot
  proved require every pair in lineup.pairs { phrase.beats().has(pair.slot) }
  proved require is_rising(lineup.pairs.map(pair => pair.slot))
  claim never panics
  claim not result.mistakes.is_empty()
  claim every mistake in result.mistakes { is_mistiming_in(phrase, mistake) }
  claim never_blames_the_opposite(lineup.pairs, result.mistakes)
  claim blames_the_tempo(lineup.pairs, result.mistakes)

  gaps = gaps_of(lineup)
  var story = likeliest_story(phrase, gaps, lineup.pulse)

  // A story measures each gap against the player's own tempo. If that's far from hers it can point
  // the wrong way, since the least hurried gap of a hurried answer looks late.
  (first, last) = (lineup.pairs[0], lineup.pairs[lineup.pairs.size - 1])
  overall = tempo_fault(first, last) else return story
  story.mistakes.retain(mistake => not contradicts(mistake.fault, overall))

  // At a good tempo, what passed for slowing down may be a rest that was swallowed near the start.
  if story.mistakes.is_empty() and overall == :too_fast and lineup.pulse >= shortest_pulse {
    story = accidents(phrase, gaps, lineup.pulse)
    story.mistakes.retain(mistake => mistake.fault == :rest_cut_short)
  }

  if not story.mistakes.any(mistake => accounts_for(mistake.fault, overall)) {
    mistake = Mistake { fault: overall, slot: last_beat_with(overall, lineup.pairs) }
    return Story { mistakes: story.mistakes + [mistake], pulse: her_pulse }
  }

  // The score is drawn at the story's pulse, which mustn't put the last tap on the wrong side.
  behind = lag(first, last, story.pulse)
  is_misleading = if overall == :too_fast { behind >= 0 } else { behind <= 0 }
  if is_misleading { story.pulse = her_pulse }
  story
}

// How much longer it took to get from one tap to another than it would at this pulse.
fn lag(from: Pair, to: Pair, pulse: Int) -> Int {
  to.time - from.time - (to.slot - from.slot) * pulse
}

// Whether the time from one tap to another is more than 15% from hers, and which way.
fn tempo_fault(from: Pair, to: Pair) -> Fault? {
  if lag(from, to, shortest_pulse) < 0 { return :too_fast }
  if lag(from, to, longest_pulse) > 0 { return :too_slow }
  none
}

pub fn are_too_fast(pairs: [Pair]) -> Bool {
  claim never panics
  claim result == is_much_faster(pairs)

  pairs.size >= 2 and tempo_fault(pairs[0], pairs[pairs.size - 1]) == :too_fast
}

fn contradicts(fault: Fault, overall: Fault) -> Bool {
  (fault.habit, overall) is (:dragging, :too_fast) | (:rushing, :too_slow)
}

fn accounts_for(fault: Fault, overall: Fault) -> Bool {
  fault.habit == overall.habit or (fault, overall) == (:rest_cut_short, :too_fast)
}

// The beat that ends the last gap to have this fault itself, so that she cures the right figure.
fn last_beat_with(overall: Fault, pairs: [Pair]) -> Int {
  proved require pairs.size >= 2 and tempo_fault(pairs[0], pairs[pairs.size - 1]) == overall
  proved require is_rising(pairs.map(pair => pair.slot))
  claim never panics
  claim any pair in pairs { pair.slot == result }

  for i in reverse 1..pairs.size {
    // The gaps that are left still have the fault between them, so they can't run out.
    invariant tempo_fault(pairs[0], pairs[i - 1]) == overall

    if tempo_fault(pairs[i - 1], pairs[i]) == overall { return pairs[i].slot }
  }

  never
}

fn likeliest_story(phrase: Phrase, gaps: [Gap], pulse: Int) -> Story {
  proved require every gap in gaps { phrase.beats().has(gap.to) }
  claim every mistake in result.mistakes { is_mistiming_in(phrase, mistake) }

  var story = accidents(phrase, gaps, pulse)
  if drift(gaps, pulse) is some(drifting) and drifting.cost() < story.cost() { return drifting }

  if wrong_tempo(gaps, pulse) is some(mistake) {
    story.mistakes.push(mistake)
    story.pulse = her_pulse
  }

  // Small errors can add up to an unsteady answer, and then the largest takes the blame.
  if story.mistakes.is_empty() and gaps.max_by(gap => gap.error.abs()) is some(worst) {
    story.mistakes.push(mistimed(phrase, worst))
  }

  story
}

fn gaps_of(lineup: Lineup) -> List<Gap> {
  List.filled_by(lineup.pairs.size - 1, i => {
    (from, to) = (lineup.pairs[i], lineup.pairs[i + 1])
    Gap { from: from.slot, to: to.slot, error: lag(from, to, lineup.pulse) }
  })
}

// The story in which the tempo held, and a few gaps went wrong.
fn accidents(phrase: Phrase, gaps: [Gap], pulse: Int) -> Story {
  proved require every gap in gaps { phrase.beats().has(gap.to) }
  claim every mistake in result.mistakes { is_mistiming_in(phrase, mistake) }

  var story = Story { mistakes: [], pulse }
  var i = 0
  while i < gaps.size {
    gap = gaps[i]
    if gaps.get(i + 1) is some(next) and cancel_out(gap, next) {
      story.mistakes.push(mistimed(phrase, gap))
      story.unexplained += square(F64(gap.error + next.error))
      i += 1
    } else if gap.error.abs() > slack {
      story.mistakes.push(mistimed(phrase, gap))
    } else {
      story.unexplained += square(F64(gap.error))
    }

    i += 1
  }

  story
}

// A tap that's out of place shortens the gap on one side and lengthens the other, and that's one
// mistake and not two.
fn cancel_out(gap: Gap, next: Gap) -> Bool {
  (smaller, larger) =
    (min(gap.error.abs(), next.error.abs()), max(gap.error.abs(), next.error.abs()))
  larger > slack and smaller > slack / 2 and (gap.error + next.error).abs() <= slack
}

pub fn mistimed(phrase: Phrase, gap: Gap) -> Mistake {
  if gap.error <= -swallowed_by and phrase.rest_between(gap.from, gap.to) is some(rest) {
    return Mistake { fault: :rest_cut_short, slot: rest }
  }

  Mistake { fault: if gap.error < 0 { :early } else { :late }, slot: gap.to }
}

fn wrong_tempo(gaps: [Gap], pulse: Int) -> Mistake? {
  if pulse < shortest_pulse {
    return Mistake { fault: :too_fast, slot: (try gaps.min_by(gap => gap.error)).to }
  }

  if pulse > longest_pulse {
    return Mistake { fault: :too_slow, slot: (try gaps.max_by(gap => gap.error)).to }
  }

  none
}

// The story in which the tempo slid one way all through. It's a straight line through the tempos of
// the gaps, fitted by least squares, and it's none unless the tempo changed by a tenth.
fn drift(gaps: [Gap], pulse: Int) -> Story? {
  if gaps.size < 3 { return none }
  (first, last) = (gaps[0], gaps[gaps.size - 1])
  weight = gaps.sum(gap => square(gap.slots()))
  center = gaps.sum(gap => square(gap.slots()) * gap.middle()) / weight
  level = gaps.sum(gap => gap.slots() * F64(gap.error)) / weight
  slope = gaps.sum(gap => gap.slots() * F64(gap.error) * (gap.middle() - center))
    / gaps.sum(gap => square(gap.slots() * (gap.middle() - center)))
  if slope.abs() * F64(last.to - first.from) < F64(pulse) / 10.0 { return none }

  opening = F64(pulse) + level + slope * (first.middle() - center)
  Story {
    mistakes: [
      Mistake { fault: if slope < 0.0 { :speeding_up } else { :slowing_down }, slot: last.to },
    ],
    pulse: opening.to_int_clamped(her_pulse / 2, her_pulse * 2),
    unexplained: gaps.sum(gap => {
      square(F64(gap.error) - gap.slots() * (level + slope * (gap.middle() - center)))
    }),
  }
}

fn Gap.slots(self) -> F64 { F64(@to - @from) }
fn Gap.middle(self) -> F64 { F64(@from + @to) / 2.0 }
fn square(x: F64) -> F64 { x * x }
