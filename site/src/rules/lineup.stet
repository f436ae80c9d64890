// Works out which tap was meant for which beat, much as a diff matches the lines of two files. It
// compares the gaps between taps and never their times from the start, so one accident doesn't
// move everything that follows it.
import ./steady {
  Pace, Slot, are_slots, are_times, end_of_time, her_pulse, is_rising, keeps_time, steady_fit,
}

// The tempos that she tries, from twice her own to half of it.
pub type Pulse = Int where her_pulse / 2 <= it <= her_pulse * 2

// A tap, and the slot of the beat that it answers.
pub data Pair { slot: Slot, time: Int } where -end_of_time <= time <= end_of_time

// The pairs are in order, and `pulse` is the tempo that explains them best. `extras` are the times
// of the taps that answer no beat.
pub data Lineup { pairs: List<Pair>, extras: List<Int>, pulse: Pulse }

// An acceptable pace that the paired taps keep to. With fewer than two, any pace will do.
pub fn Lineup.steady_pace(self) -> Pace? {
  claim if result is none { @pairs.size >= 2 }

  // A lone tap keeps to her own tempo, from some start.
  prove if @pairs.size == 1 {
    keeps_time(
      @pairs.map(pair => pair.slot),
      @pairs.map(pair => pair.time),
      @pairs[0].time - @pairs[0].slot * 320,
      320,
    )
  }

  if @pairs.is_empty() { return Pace { start: 0, pulse: her_pulse } }
  steady_fit(@pairs.map(pair => pair.slot), @pairs.map(pair => pair.time))?.pace
}

// The price of a beat with no tap, or of a tap with no beat.
const unpaired_cost = 100

pub spec fn are_drawn_from(pairs: [Pair], beats: [Int], taps: [Int]) -> Bool {
  every pair in pairs { beats.has(pair.slot) and taps.has(pair.time) }
}

// Whether no two pairs cross, or share a beat or a tap.
pub spec fn are_in_order(pairs: [Pair]) -> Bool {
  every later in 0..pairs.size {
    every earlier in 0..later {
      pairs[earlier].slot < pairs[later].slot and pairs[earlier].time < pairs[later].time
    }
  }
}

pub spec fn taps_left_over(taps: [Int], pairs: [Pair]) -> [Int] {
  taps.filter(time => every pair in pairs { pair.time != time })
}

pub fn line_up(beats: [Int], taps: [Int]) -> Lineup {
  proved require are_slots(beats) and are_times(taps)
  claim never panics
  claim result.pairs.is_empty() == (beats.is_empty() or taps.is_empty())
  claim if is_rising(beats) { is_rising(result.pairs.map(pair => pair.slot)) }
  claim are_drawn_from(result.pairs, beats, taps)
  claim if is_rising(beats) and is_rising(taps) { are_in_order(result.pairs) }
  claim result.extras == taps_left_over(taps, result.pairs)

  var best = Lineup { pairs: [], extras: taps, pulse: her_pulse }
  var least = Int.max_value()
  for pulse in her_pulse / 2..=her_pulse * 2 by 8 {
    // The first tempo always beats the empty lineup, since its cost is bounded.
    invariant (pulse == her_pulse / 2 and least == Int.max_value())
      or best.pairs.is_empty() == (beats.is_empty() or taps.is_empty())
    invariant best.extras == taps_left_over(taps, best.pairs)

    (pairs, cost) = pair_at(beats, taps, pulse)

    // A strange tempo has to earn its place, or half speed could explain away missing taps.
    total = cost + (pulse - her_pulse).abs() / 4
    if total < least {
      least = total
      best = Lineup { pairs, extras: unpaired(taps, pairs), pulse }
    }
  }

  best
}

fn unpaired(taps: [Int], pairs: [Pair]) -> List<Int> {
  claim result == taps_left_over(taps, pairs)

  taps.filter(time => not pairs.any(pair => pair.time == time))
}

// The cheapest chain of pairs that ends by giving one tap to one beat. `previous` is where the link
// before it is, in the list of all links.
data Link { beat: Int, tap: Int, cost: Int, previous: Int? }

// Whether a link joins a real beat and tap, and follows on from one with an earlier beat and tap.
spec fn Link.is_sound(self, links: [Link], beat_count: Int, tap_count: Int) -> Bool {
  0 <= @beat < beat_count
    and 0 <= @tap < tap_count
    and 0 <= @cost <= (@beat + @tap) * unpaired_cost
    and if @previous is some(i) {
      0 <= i < links.size and links[i].beat < @beat and links[i].tap < @tap
    } else {
      true
    }
}

fn pair_at(beats: [Int], taps: [Int], pulse: Pulse) -> (List<Pair>, Int) {
  proved require are_slots(beats) and are_times(taps)
  claim never panics
  claim result.0.is_empty() == (beats.is_empty() or taps.is_empty())
  claim 0 <= result.1 <= (beats.size + taps.size) * unpaired_cost
  claim if is_rising(beats) { is_rising(result.0.map(pair => pair.slot)) }
  claim are_drawn_from(result.0, beats, taps)
  claim if is_rising(beats) and is_rising(taps) { are_in_order(result.0) }

  var links = List<Link>()
  for beat in 0..beats.size {
    invariant every link in links { link.is_sound(links, beats.size, taps.size) }

    for tap in 0..taps.size {
      links.push(cheapest_link(links, beats, taps, pulse, beat, tap))
    }
  }

  // Of equal chains this takes the first, since people trail off more often than they start late.
  last = links.min_by(link => finished_cost(link, beats.size, taps.size)) else return ([], 0)
  var pairs = List<Pair>()
  var link = last
  loop {
    // This walks the chain backward, so each link comes before all the pairs so far.
    invariant link.is_sound(links, beats.size, taps.size)
    invariant if is_rising(beats) {
      is_rising(pairs.reversed().map(pair => pair.slot))
        and every pair in pairs { beats[link.beat] < pair.slot }
    }

    invariant are_drawn_from(pairs, beats, taps)
    invariant if is_rising(beats) and is_rising(taps) {
      are_in_order(pairs.reversed())
        and every pair in pairs { beats[link.beat] < pair.slot and taps[link.tap] < pair.time }
    }

    pairs.push(Pair { slot: beats[link.beat], time: taps[link.tap] })
    link = links[link.previous else break]
  }

  (pairs.reversed(), finished_cost(last, beats.size, taps.size))
}

fn cheapest_link(
  links: [Link],
  beats: [Int],
  taps: [Int],
  pulse: Pulse,
  beat: Int,
  tap: Int,
) -> Link {
  require 0 <= beat < beats.size and 0 <= tap < taps.size
  proved require every link in links { link.is_sound(links, beats.size, taps.size) }
  proved require are_slots(beats) and are_times(taps)
  claim never panics
  claim result.is_sound(links, beats.size, taps.size)

  var best = Link { beat, tap, cost: (beat + tap) * unpaired_cost, previous: none }
  for i, before in links {
    if before.beat >= beat or before.tap >= tap { continue }
    skipped = (beat - before.beat - 1) + (tap - before.tap - 1)
    error = (taps[tap] - taps[before.tap]) - (beats[beat] - beats[before.beat]) * pulse
    cost = before.cost + skipped * unpaired_cost + gap_cost(error.abs())
    if cost < best.cost { best = Link { beat, tap, cost, previous: i } }
  }

  best
}

// This levels off, so that a rest that's left out altogether costs about as much as one mistake.
fn gap_cost(error: Int) -> Int { min(error / 2, 70 + error / 40) }

fn finished_cost(link: Link, beat_count: Int, tap_count: Int) -> Int {
  link.cost + ((beat_count - link.beat - 1) + (tap_count - link.tap - 1)) * unpaired_cost
}
