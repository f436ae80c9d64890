import ./show { Sound }
import ../rules/mistake { Fault }
import ../rules/samples { coconut_nap }
import ../rules/slip { Slip }

fn times(show: Show, sound: Sound) -> List<Int> {
  show.notes.filter(note => note.sound == sound).map(note => note.at - lead_in)
}

fn cure(fault: Fault, speed: Speed = :trot) -> Show {
  call(
    Exercise {
      phrase: coconut_nap,
      purpose: :cure,
      target: Slip { fault, figure: :coconut, step: 1 },
    },
    speed,
  )
}

test "she thumps each beat and hushes each rest, at her own tempo" {
  show = call(Exercise { phrase: coconut_nap, purpose: :lesson(:nap), target: none }, :trot)
  expect times(show, :thump) == [0, 320, 640, 1280, 2560]
  expect times(show, :shh) == [1920]
  expect times(show, :shaker) == []
}

test "her hands take turns, and lift between thumps" {
  show = cure(:dropped)
  expect [0, 200, 320, 640].map(time => show.pose_at(lead_in + time).hand)
    == [some(:left), none, some(:right), some(:left)]
  expect show.pose_at(lead_in + 640).word == "NUT"
  expect show.pose_at(lead_in + 2000).mood == :hushing
}

test "a cure stresses the beat that was dropped, and counts the slots for someone who rushed" {
  expect cure(:dropped).notes.filter(note => note.volume > 1.0).map(note => note.at - lead_in)
    == [320]
  expect times(cure(:dropped), :shaker) == []
  expect times(cure(:early), :shaker) == List.filled_by(9, slot => slot * 320)
}

test "her thumps, her shaker and the wait after her HOO! follow the speed, but not her lead-in" {
  show = cure(:early, speed: :stroll)
  expect times(show, :thump) == [0, 480, 960, 1920, 3840] and times(show, :shh) == [2880]
  expect times(show, :shaker) == List.filled_by(9, slot => slot * 480)
  expect show.length == 1500 + 3840 + 480
}
