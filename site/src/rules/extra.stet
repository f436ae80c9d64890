// Where a thump that answers no beat is blamed, which is in a rest or beside a beat.
import ./lineup { Lineup, Pair, are_in_order }
import ./mistake { Mistake }
import ./phrase { Phrase }

// An extra thump that's less than this before a paired one may be a first try at the same beat.
const double_hit = 160

pub fn blame_extra(phrase: Phrase, lineup: Lineup, time: Int) -> Mistake {
  proved require every pair in lineup.pairs { phrase.beats().has(pair.slot) }
  claim result.fault is :extra | :rest_filled and result.lies_in(phrase)
  claim if result.fault == :rest_filled and are_in_order(lineup.pairs) {
    is_during(time, result.slot, lineup.pairs)
  }

  claim if are_in_order(lineup.pairs) { is_well_placed(result, time, lineup.pairs) }

  before = lineup.pairs.last_where(pair => pair.time <= time)
    else return Mistake { fault: :extra, slot: lineup.pairs[0].slot }
  nearest = before.slot + (time - before.time + lineup.pulse / 2) / lineup.pulse

  // After a hesitation, counting on like that can reach a rest that the player hasn't come to yet.
  if phrase.rests().first_where(rest => (nearest - rest).abs() <= 1) is some(rest)
      and not phrase.beats().has(nearest)
      and not lineup.pairs.any(pair => before.slot < pair.slot < rest) {
    return Mistake { fault: :rest_filled, slot: rest }
  }

  if lineup.pairs.first_where(pair => pair.time > time) is some(next)
      and next.time - time < min(double_hit, time - before.time) {
    return Mistake { fault: :extra, slot: next.slot }
  }

  Mistake { fault: :extra, slot: before.slot }
}

// The mistakes that are for extra thumps, in a rest or out of one.
pub spec fn for_extras(mistakes: [Mistake]) -> [Mistake] {
  mistakes.filter(mistake => mistake.fault is :extra | :rest_filled)
}

// Whether a thump came after every paired beat that's before this rest, and before all the others.
spec fn is_during(time: Int, rest: Int, pairs: [Pair]) -> Bool {
  every pair in pairs {
    if pair.slot < rest { pair.time <= time } else { time < pair.time }
  }
}

pub spec fn are_really_filled(mistakes: [Mistake], pairs: [Pair], extras: [Int]) -> Bool {
  every mistake in mistakes {
    mistake.fault != :rest_filled or any time in extras { is_during(time, mistake.slot, pairs) }
  }
}

// Whether a thump is less than 160 ms before this pair's, and nearer to it than to the one before.
// One that's before the first pair has nowhere else to go.
spec fn leads_into(time: Int, pairs: [Pair], index: Int) -> Bool {
  ahead = pairs[index].time - time
  ahead > 0 and (index == 0 or (ahead < 160 and ahead < time - pairs[index - 1].time))
}

// An extra thump belongs to the pair that it leads into, and otherwise to the last one before it.
spec fn belongs_to(time: Int, pairs: [Pair], index: Int) -> Bool {
  leads_into(time, pairs, index)
    or (pairs[index].time <= time
      and (index == pairs.size - 1
        or (time < pairs[index + 1].time and not leads_into(time, pairs, index + 1))))
}

// Whether no paired thump within 160 ms of this time is nearer to it than that pair's.
spec fn has_none_nearer(time: Int, pairs: [Pair], index: Int) -> Bool {
  every other in pairs {
    (time - other.time).abs() >= min(160, (time - pairs[index].time).abs())
  }
}

spec fn is_well_placed(mistake: Mistake, time: Int, pairs: [Pair]) -> Bool {
  mistake.fault == :rest_filled or any index in 0..pairs.size {
    pairs[index].slot == mistake.slot
      and belongs_to(time, pairs, index)
      and has_none_nearer(time, pairs, index)
  }
}

// The mistakes for the extra thumps are in the order of those thumps.
pub spec fn are_well_placed(mistakes: [Mistake], pairs: [Pair], extras: [Int]) -> Bool {
  blamed = for_extras(mistakes)
  blamed.size == extras.size
    and every i in 0..extras.size { is_well_placed(blamed[i], extras[i], pairs) }
}
