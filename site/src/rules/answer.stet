// An answer that's still being played, and when it counts as over.
import ./judge { judge }
import ./phrase { Phrase }
import ./speed { Speed }
import ./steady { Time, are_times, bounce, is_rising, is_steady, keeps_time }
import ./verdict { Verdict }
import ./waiting { deadline_at_trot }

// That's about twice as many as any phrase has beats.
const most_taps = 32

// `speed` is that of the playing that it answers, and `taps` are on the page's clock.
pub type Answer { pub readonly speed: Speed, pub readonly taps: List<Int> = [] }
  claim @taps.size <= most_taps
  claim every i in 1..@taps.size { @taps[i] - @taps[i - 1] >= bounce }
  claim are_times(@taps) and is_rising(@taps)

pub fn Answer.new(speed: Speed) -> Answer {
  claim result.speed == speed and result.taps.is_empty()

  Answer { speed }
}

// The taps as they would have fallen at Trot, which is what the rules for judging are written for.
pub fn Answer.scaled(self) -> List<Int> {
  claim never panics

  // Each one's time from the first is multiplied by 320 over the pulse, and rounded to the nearest.
  claim result.size == @taps.size and every i in 0..@taps.size {
    2 * ((result[i] - result[0]) * @speed.pulse - (@taps[i] - @taps[0]) * 320).abs() <= @speed.pulse
  }

  claim are_times(result) and is_rising(result)

  @taps.map(time => @speed.scale(@taps[0], time))
}

pub fn Answer.verdict(self, phrase: Phrase) -> Verdict {
  claim never panics

  // Every rule for judging applies to the scaled taps, and at Trot scaling changes nothing.
  claim result == judge(phrase, @scaled())
  claim if @speed == :trot { result == judge(phrase, @taps) }
  claim every mistake in result.mistakes { mistake.lies_in(phrase) }

  judge(phrase, @scaled())
}

pub fn Answer.is_full(self) -> Bool {
  claim result == (@taps.size == 32)

  @taps.size == most_taps
}

pub fn Answer.tap(edit self, time: Time) {
  claim never panics
  claim @speed == old @speed

  // A press is added as it was played, or else it's a bounce or one too many, and changes nothing.
  spec is_new = old @taps.size < 32 and (old @taps).all(before => time - before >= 50)
  claim if is_new { @taps == old @taps + [time] } else { identical(self, old self) }

  // No tap of an answer that keeps time is lost that way, whichever of her beats it has answered.
  claim every slots: List<Int>, start: Int, pulse: Int {
    if slots.size <= 17
        and is_rising(slots)
        and keeps_time(slots, old @taps + [time], start, pulse) {
      @taps == old @taps + [time] and not @is_full()
    }
  }

  // That goes for every speed, since such taps are this far apart once they've been scaled.
  claim if old @taps.last() is some(last) and old @taps.size < 32 {
    first = (old @taps)[0]
    @speed.scale(first, time) - @speed.scale(first, last) < 272 - 2 * 65
      or @taps == old @taps + [time]
  }

  if @is_full() { return }
  if @taps.last() is some(last) and time - last < bounce { return }
  @taps.push(time)
}

// When she stops listening, unless there's another tap first. Until the first, she waits for ever.
pub fn Answer.deadline(self, phrase: Phrase) -> Int? {
  claim never panics
  claim (result is none) == @taps.is_empty()

  // She waits as she would at Trot, and longer in proportion, to the next millisecond.
  claim if result is some(deadline) and deadline_at_trot(phrase, @scaled()) is some(at_trot) {
    0 <= (deadline - @taps[0]) * 320 - (at_trot - @taps[0]) * @speed.pulse < 320
  }

  // So at no speed does she cut off someone who's within 15% of her tempo, or one at half of it.
  // The thumps at both ends of a gap may each be 65 ms off.
  claim if result is some(deadline) {
    @taps[0] + phrase.last_slot() * @speed.pulse * 115 / 100 + 2 * 65 * @speed.pulse / 320
      < deadline
  }

  spec beats = phrase.beats()
  claim if result is some(deadline) and not is_steady(beats, @scaled()) {
    every next in 1..beats.size {
      @taps[@taps.size - 1] + (beats[next] - beats[next - 1]) * 2 * @speed.pulse + 2 * 65 < deadline
    }
  }

  // Nor one at half her tempo who misses the next beat, and has more to play after it.
  spec made = @taps.size
  claim if result is some(deadline) and made < beats.size - 1 {
    ((beats[made + 1] - beats[made - 1]) * 640 + 2 * 65) * @speed.pulse
      < (deadline - @taps[made - 1]) * 320
  }

  first = try @taps.first()
  first + @speed.stretch((try deadline_at_trot(phrase, @scaled())) - first)
}
