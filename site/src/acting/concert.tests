import ./show { Note }
import ../rules/duet { Turn }

const short = Duet {
  turns: [
    Turn { figure: :coconut, player: :mabel },
    Turn { figure: :coconut, player: :pupil },
    Turn { figure: :nap, player: :both },
  ],
  speed: :trot,
}

test "she counts to four, plays her own turns, and leaves the player's alone" {
  show = concert(short)
  expect [-8, -6, -4, -2].map(slot => show.pose_at(count_in(short) + slot * 320).word)
    == ["1", "2", "3", "4"]
  thumps = show.notes.filter(note => note.sound == :thump)
  expect thumps.map(note => note.at - count_in(short)) == [0, 320, 640, 2560, 3840]
  expect show.pose_at(count_in(short) + 5 * 320).mood == :listening
}

test "the shaker never stops, whoever's turn it is" {
  shakes = concert(short).notes.filter(note => note.sound == :shaker)
  expect shakes.map(note => note.at) == List.filled_by(29, slot => slot * 320)
}

test "at Stroll, the count-in, her thumps and the backing all take half as long again" {
  slow = Duet { ..short, speed: :stroll }
  expect count_in(slow) == 16 * 480
  expect concert(slow).notes
    == concert(short).notes.map(note => Note { ..note, at: note.at * 3 / 2 })
}
