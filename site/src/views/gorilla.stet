// The two gorillas, who share one body. The origin is on the ground between the feet, and
// gorilla.css turns the joints for each mood.
import ../acting/show { Hand, Mood }

pub view Gorilla(mood: Mood, hand: Hand?, is_pupil: Bool = false) {
  <svg
    class="gorilla mood-{mood.name}"
    class.pupil={is_pupil}
    class.thumping={hand is not none}
    viewBox="-215 -405 430 420"
    role="img"
    aria-label={
      if is_pupil { "You, a small gorilla" } else { "Mabel, a large gorilla in spectacles" }
    }
  >
    <ellipse class="shadow" cy="-4" rx="190" ry="18"/>
    <g class="body">
      <Torso/>
      <Head mood={mood} is_pupil={is_pupil}/>
      <Arm side={:left} is_striking={hand == :left}/>
      <g transform="scale(-1 1)"><Arm side={:right} is_striking={hand == :right}/></g>
    </g>
    <Foot/>
    <g transform="scale(-1 1)"><Foot/></g>
    <Props mood={mood}/>
  </svg>
}

view Torso() {
  <path
    class="fur"
    d="M-112-238C-70-282 70-282 112-238C132-170 128-70 96-12H-96C-128-70-132-170-112-238Z"
  />
  <ellipse class="belly" cy="-84" rx="70" ry="66"/>
  <path
    class="skin"
    d="M0-205C-30-222-84-212-84-170C-84-132-26-122 0-146C26-122 84-132 84-170C84-212 30-222 0-205Z"
  />
  <path class="crease" d="M0-196V-148M-7-62q7 7 14 0"/>
}

view Foot() {
  <ellipse class="fur" cx="-84" cy="-38" rx="52" ry="36" transform="rotate(18 -84 -38)"/>
  <path
    class="skin"
    d="M-108-12c-16-10-16-34-6-44c-2-14 14-18 19-8c2-13 20-12 20 1c6-10 21-5 17 8c16-4 22 12 10 22c-6 26-38 36-60 21Z"
  />
  <path class="crease" d="M-98-30q14-10 30-3"/>
}

// It's drawn hanging straight down from the shoulder. The outlines come first, so that none crosses
// the elbow.
view Arm(side: Hand, is_striking: Bool) {
  <g class="arm {side.name}" class.striking={is_striking}>
    <path class="limb outline" d="M0 0V90"/>
    <g class="forearm"><path class="limb outline" d="M0 0V72"/></g>
    <path class="limb" d="M0 0V90"/>
    <g class="forearm">
      <path class="limb" d="M0 0V72"/>
      <rect class="skin finger" x="-18" y="100" width="18" height="50" rx="9"/>
      <rect class="skin" x="-29" y="68" width="58" height="54" rx="23"/>
      <path class="crease" d="M-13 104v15M1 105v16M15 104v14"/>
    </g>
  </g>
}

view Head(mood: Mood, is_pupil: Bool) {
  <g class="head">
    <circle class="skin" cx="-76" cy="-292" r="16"/>
    <circle class="skin" cx="76" cy="-292" r="16"/>
    <path
      class="fur"
      d="M-74-268C-82-326-52-362-24-380l4-13 13 7 9-13 9 13 12-5 2 12C54-360 82-326 74-268C70-226 42-208 0-208S-70-226-74-268Z"
    />
    <path
      class="face"
      d="M0-326C-20-346-60-336-58-302C-58-292-54-284-49-279C-72-246-46-210 0-210S72-246 49-279C54-284 58-292 58-302C60-336 20-346 0-326Z"
    />
    if mood == :stuffed {
      <circle class="face" cx="-54" cy="-244" r="29"/>
      <circle class="face" cx="54" cy="-244" r="29"/>
    }
    <ellipse class="blush" cx="-42" cy="-256" rx="11" ry="7"/>
    <ellipse class="blush" cx="42" cy="-256" rx="11" ry="7"/>
    <Eye mood={mood}/>
    <g transform="scale(-1 1)"><Eye mood={mood}/></g>
    <path
      class="nose"
      d="M0-280C-12-290-27-278-24-267C-20-258-8-260 0-257C8-260 20-258 24-267C27-278 12-290 0-280Z"
    />
    <path class="nostrils" d="M-14-271l6 4M14-271l-6 4"/>
    <path class="mouth" d={mouth(mood)}/>
    if not is_pupil { <Finery/> }
  </g>
}

view Eye(mood: Mood) {
  match mood {
    :pleased => <path class="line" d="M-38-299q12-17 25 0"/>
    :sleepy | :hushing => <path class="line" d="M-38-303q12 11 25 0"/>
    :giddy => <path class="line" d="M-37-312l21 9-21 9"/>
    else => <g class="eye">
      <ellipse class="white" cx="-25" cy="-303" rx="13" ry="14"/>
      <g class="gaze">
        <circle class="iris" cx="-24" cy="-302" r="7.5"/>
        <circle class="white" cx="-21.5" cy="-305" r="2.4"/>
      </g>
    </g>
  }
  <path class="brow" d="M-47-323q20-15 39-3"/>
}

table mouth(mood: Mood) -> Str {
  :calm or :listening  => "M-28-243Q0-224 28-243Q0-228-28-243Z"
  :drumming            => "M-24-244Q0-238 24-244Q16-221 0-221T-24-244Z"
  :pleased or :giddy   => "M-34-248Q0-240 34-248Q28-215 0-215T-34-248Z"
  :hushing or :stuffed => "M-6-237a6 6 0 1 0 12 0a6 6 0 1 0-12 0Z"
  :sleepy or :baffled  => "M-11-234a11 13 0 1 0 22 0a11 13 0 1 0-22 0Z"
  :thinking            => "M-18-235Q2-240 22-242Q2-238-18-235Z"
  :frantic             => "M-32-226Q-30-250 0-248T32-226Q0-234-32-226Z"
}

// Mabel's spectacles, and the hibiscus behind her ear.
view Finery() {
  <path
    class="spectacles"
    d="M-47-297h42a21 19 0 0 1-42 0ZM5-297h42a21 19 0 0 1-42 0ZM-5-296q5-5 10 0M-47-297l-24-6M47-297l24-6"
  />
  <g transform="translate(58 -346)">
    for petal in 0..5 {
      <ellipse class="petal" cy="-15" rx="12" ry="16" transform="rotate({petal * 72 + 10})"/>
    }
    <circle class="pollen" r="7"/>
  </g>
}

view Props(mood: Mood) {
  match mood {
    :frantic => <g class="sweat">
      <path d="M-104-352q-26-4-26-18t16-9t10 27ZM104-352q26-4 26-18t-16-9t-10 27Z"/>
      <path d="M-116-316q-24 6-29-6t10-12t19 18ZM116-316q24 6 29-6t-10-12t-19 18Z"/>
    </g>
    :sleepy => <path class="snores" d="M-120-330h16l-16 18h16M-160-378h24l-24 27h24"/>
    :baffled => <g class="coconut">
      <circle r="27"/>
      <path d="M-9-8h0M7-10h0M0 5h0"/>
    </g>
    else => {}
  }
}
