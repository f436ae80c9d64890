// The one big button, and the small ones beside it.
import icons { Icon }
import ../focus
import ../lesson
import ../playback { whole_ms }
import ../sound/speaker { Speaker }

live label = match lesson.phase {
  :welcome => "Start"
  :calling(_, _) => "Listen…"
  :listening(_, _) | :duetting(_, _) => "Thump"
  _ if lesson.is_settling => "…"
  _ if lesson.is_duet_due => "Play our duet"
  :bowing(_, _) => "Next"
  :reviewing(attempt) if attempt.verdict.is_accepted() => "Next"
  :reviewing(_) => "Hear the cure"
  :paused(_) => "Carry on"
}

pub view Controls() {
  <div class="controls">
    <div class="side">
      match lesson.phase {
        :listening(_, _) => <SideButton on.choose={lesson.repeat(value)}>
          <Icon name={icons.ear}/>"Hear it again"
        </SideButton>
        :reviewing(attempt) if not attempt.verdict.is_accepted() => {
          <SideButton on.choose={lesson.repeat(value)}>
            <Icon name={icons.rotate_ccw}/>"Try that again"
          </SideButton>
        }
        else => {}
      }
    </div>
    <Pad/>
    <div class="side"><DuetButton/></div>
  </div>
}

view DuetButton() {
  if lesson.phase is :duetting(_, _) {
    <SideButton on.choose={lesson.pause()}><Icon name={icons.square}/>"Stop the duet"</SideButton>
  } else if not lesson.can_duet {
    <small class="locked"><Icon name={icons.lock}/>"Master two figures for a duet"</small>
  } else if not lesson.is_duet_due {
    <SideButton on.choose={lesson.start_duet(value)}>
      <Icon name={icons.music}/>"Play a duet"
    </SideButton>
  }
}

// A drum has to sound as it's hit and not as it's let go, so this doesn't wait for a click. But
// a finger or a pen only gives a page the right to make sound as it lifts, so she waits for that.
view Pad() {
  var released_at: F64? = none

  // The pointer whose lifting will have her go on.
  var awaited: Int? = none

  <button
    id="pad"
    class="pad"
    class.drum={lesson.phase is :listening(_, _) | :duetting(_, _)}
    class.resting={lesson.phase is :calling(_, _) or lesson.is_settling}
    class.hit={playback.pupil_hand is not none}
    data-allow-double-press=""
    on.mount={focus.to_pad()}
    on.pointerdown={
      if event.button != 0 { return }
      time = whole_ms(event.time_stamp)
      if event.touch or event.pen {
        @awaited = if lesson.drum(time) { none } else { some(event.id) }
      } else {
        lesson.press(time)
      }
    }
    on.keydown={if event.key == "Enter" { press_by_key(event) }}
    on.keyup={
      // Firefox clicks a focused button as the space bar comes up, which would be a second thump.
      if event.key == " " { event.prevent_default() }
    }
    on.pointerup={
      @released_at = event.time_stamp
      Speaker.wake()
      if @awaited != event.id { return }
      @awaited = none
      lesson.go_on(whole_ms(event.time_stamp))
    }
    on.pointercancel={if @awaited == event.id { @awaited = none }}
    on.click={
      // A screen reader or a switch sends a click with no press before it.
      if @released_at is some(time) and event.time_stamp - time < 400.0 { return }
      lesson.press(whole_ms(event.time_stamp))
    }
  >
    <span>{@label}</span>
    <small class="wide-only" aria-hidden="true">"space bar"</small>
  </button>
}

pub fn press_by_key(event: KeyEvent) {
  event.prevent_default()
  if not event.repeat { lesson.press(whole_ms(event.time_stamp)) }
}

// It keeps the space bar while it has the focus, and then hands both back to the big button. It
// sends the time at which it was chosen.
pub view SideButton(on.choose: Int, children: view(), ...button) {
  <button
    ...
    on.keydown={event.stop_propagation()}
    on.click={
      on.choose(whole_ms(event.time_stamp))
      focus.to_pad()
    }
  >
    children()
  </button>
}
