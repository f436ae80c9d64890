import ./show { Scene, Sound }

// BIG APE, CO CO NUT, NAP shh, BIG APE, HOO! She never replays all of it.
const long_phrase = Phrase { figures: [:big_ape, :coconut, :nap, :big_ape] }

// The gaps between the thumps of one scene.
fn gaps(fault: Fault, slot: Int, scene: Scene = :mimicking, speed: Speed = :trot) -> List<Int> {
  show = parody(long_phrase, Mistake { fault, slot }, speed)
  thumps = show.notes.filter(note => note.sound == :thump and show.pose_at(note.at).scene == scene)
  List.filled_by(thumps.size - 1, i => thumps[i + 1].at - thumps[i].at)
}

fn has_sound(fault: Fault, slot: Int, sound: Sound) -> Bool {
  parody(long_phrase, Mistake { fault, slot }, :trot).notes.any(note => note.sound == sound)
}

test "she replays only the troublesome part, and then plays it properly" {
  expect excerpt(long_phrase, Mistake { fault: :rest_cut_short, slot: 10 }) == (4, 12)
  expect excerpt(long_phrase, Mistake { fault: :dropped, slot: 0 }) == (0, 8)
  expect gaps(:rest_cut_short, 10, scene: :modeling) == [320, 320, 640, 1280]
}

test "each mistake is exaggerated in its own direction, and in its own place" {
  expect gaps(:early, 8) == [640, 640, 320, 320, 120]
  expect gaps(:late, 5) == [640, 640, 1620, 320, 640]
  expect gaps(:dropped, 5) == [640, 640, 1640, 640]
  expect gaps(:rest_cut_short, 10) == [320, 320, 640, 280]
  expect gaps(:too_fast, 8) == [240, 240, 120, 120, 240]
  expect gaps(:too_slow, 8) == [1200, 1200, 600, 600, 1200]
  expect gaps(:speeding_up, 8) == [635, 415, 125, 70, 110]
  expect gaps(:slowing_down, 8) == [655, 995, 625, 710, 1675]
}

test "each has its own comic noise" {
  expect has_sound(:dropped, 5, :whistle) and has_sound(:rest_cut_short, 10, :gulp)
  expect has_sound(:late, 5, :snore)
    and has_sound(:rest_filled, 10, :honk)
    and has_sound(:extra, 6, :honk)
  expect not has_sound(:early, 5, :whistle)
}

test "the excerpt always has the mistake in it" (phrase: Phrase, fault: Fault, place: Size) {
  slot = place % (phrase.last_slot() + 1)
  (from, to) = excerpt(phrase, Mistake { fault, slot })
  expect 0 <= from <= slot <= to <= phrase.last_slot()
}

test "at Stroll, her parody and her proper replay both take half as long again" (fault: Fault) {
  slot = if fault.habit == :swallowing { 10 } else { 5 }
  for scene in [Scene.mimicking, :modeling] {
    at_trot = gaps(fault, slot, scene: scene)
    at_stroll = gaps(fault, slot, scene: scene, speed: :stroll)
    expect at_stroll.size == at_trot.size

    // A gap has at most four slots, and each may be rounded up by half a millisecond.
    for i, gap in at_trot { expect 0 <= at_stroll[i] * 2 - gap * 3 <= 4 }
  }
}
