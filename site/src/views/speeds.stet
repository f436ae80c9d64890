// The player's choice of speed, and the speed that Mabel has just now.
import ./controls { SideButton }
import ../lesson
import ../rules/speed { Speed }

// These are buttons and not radios, since choosing the same speed again brings her back to it.
pub view Speeds() {
  live pacing = lesson.notes.pacing

  <div class="speeds">
    <p class="her-speed" class.slowed={@pacing.speed != @pacing.choice}>
      "Mabel's speed: " <b>{@pacing.speed.title}</b>
    </p>
    <div class="choices" role="group" aria-label="Your choice of speed">
      for speed in Speed.all {
        <SideButton
          aria-pressed={speed == @pacing.choice}
          disabled={not lesson.can_choose}
          on.choose={lesson.choose(speed, value)}
        >
          {speed.title}
        </SideButton>
      }
    </div>
  </div>
}
