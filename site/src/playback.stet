// Runs one show at a time. Times are in milliseconds, on the clock that frames and events share.
import ./acting/show { Hand, Show }

var show = Show()
pub var began = 0
pub var now = 0

pub live elapsed = @now - @began
pub live is_playing = @elapsed < @show.length
pub live pose = @show.pose_at(@elapsed)

pub fn play(take next: Show, time: Int) {
  @show = next
  @began = time
  @now = time
}

// An event can be stamped with a time before the latest frame, and the clock mustn't go back.
pub fn advance_to(time: Int) { @now = max(@now, time) }

pub fn whole_ms(time_stamp: F64) -> Int { time_stamp.round().to_int_clamped(0, 1 << 52) }

var last_hand = Hand.right
pub live pupil_hand = if thump.running { some(@last_hand) } else { none }

// The player's own thump.
pub action thump() {
  restart if running

  @last_hand = if @last_hand == :left { :right } else { :left }
  await sleep(130ms)
}
