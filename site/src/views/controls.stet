// The one big button, and the small ones beside it.
import icons { Icon }
import ../button
import ../focus
import ../lesson
import ../playback { whole_ms }
import ../sound/speaker { Speaker }

pub view Controls() {
  <div class="controls">
    <div class="side">
      match lesson.phase {
        :listening(_, _) => <SideButton on.choose={lesson.repeat(value)}>
          <Icon name={icons.ear}/>"Hear it again"
        </SideButton>
        :reviewing(attempt) if not attempt.verdict.is_accepted() => {
          <SideButton on.choose={lesson.repeat(value)}>
            <Icon name={icons.rotate_ccw}/>"Try that again"
          </SideButton>
        }
        else => {}
      }
    </div>
    <Pad/>
    <div class="side"><DuetButton/></div>
  </div>
}

view DuetButton() {
  if lesson.phase is :duetting(_, _) {
    <SideButton on.choose={lesson.pause()}><Icon name={icons.square}/>"Stop the duet"</SideButton>
  } else if not lesson.can_duet {
    <small class="locked"><Icon name={icons.lock}/>"Master two figures for a duet"</small>
  } else if not lesson.is_duet_due {
    <SideButton on.choose={lesson.start_duet(value)}>
      <Icon name={icons.music}/>"Play a duet"
    </SideButton>
  }
}

// The browser's number for a left click, a finger or the tip of a pen.
const main_button = 0

// A click that comes within this many milliseconds of a pointer's lifting is part of that press.
const click_delay = 400.0

// A drum has to sound as it's hit and not as it's let go, so this doesn't wait for a click.
view Pad() {
  var lifted_at: F64? = none

  // The finger or pen whose lifting will have her go on.
  var awaited: Int? = none

  // A finger or a pen only gives a page the right to make sound as it lifts, so she waits for that.
  fn land_finger(event: PointerEvent) {
    button.push(whole_ms(event.time_stamp))
    @awaited = if button.job.role == :offer { some(event.id) } else { none }
  }

  fn lift_finger(event: PointerEvent) {
    @awaited = none
    button.go_on(whole_ms(event.time_stamp))
  }

  // A screen reader or a switch sends a click with no press before it.
  fn press_by_click(event: PointerEvent) {
    if @lifted_at is some(time) and event.time_stamp - time < click_delay { return }
    button.press(whole_ms(event.time_stamp))
  }

  <button
    id="pad"
    class="pad"
    class.drum={button.job.role == :drum}
    class.resting={button.job.role == :resting}
    class.hit={playback.pupil_hand is not none}
    data-allow-double-press=""
    on.mount={focus.to_pad()}
    on.pointerdown={
      if event.button != main_button { return }
      if event.touch or event.pen { land_finger(event) } else { press_by_mouse(event) }
    }
    on.pointerup={
      @lifted_at = event.time_stamp
      Speaker.wake()
      if @awaited == event.id { lift_finger(event) }
    }
    on.pointercancel={if @awaited == event.id { @awaited = none }}
    on.click={press_by_click(event)}
    on.keydown={if event.key == "Enter" { press_by_key(event) }}
    on.keyup={
      // Firefox clicks a focused button as the space bar comes up, which would be a second thump.
      if event.key == " " { event.prevent_default() }
    }
  >
    <span>{button.job.label}</span>
    <small class="wide-only" aria-hidden="true">"space bar"</small>
  </button>
}

fn press_by_mouse(event: PointerEvent) { button.press(whole_ms(event.time_stamp)) }

pub fn press_by_key(event: KeyEvent) {
  event.prevent_default()
  if not event.repeat { button.press(whole_ms(event.time_stamp)) }
}

// It keeps the space bar while it has the focus, and then hands both back to the big button. It
// sends the time at which it was chosen.
pub view SideButton(on.choose: Int, children: view(), ...button) {
  <button
    ...
    on.keydown={event.stop_propagation()}
    on.click={
      on.choose(whole_ms(event.time_stamp))
      focus.to_pad()
    }
  >
    children()
  </button>
}
