const beats = [0, 1, 2, 4, 8]

test "an exact answer gives back its own tempo and start" {
  for pulse in [272, 300, 320, 368] {
    taps = beats.map(slot => 5000 + slot * pulse)
    expect steady_fit(beats, taps) == Fit { pace: Pace { start: 5000, pulse }, error: 0 }
  }
}

test "taps may wobble by 65 ms each way, and no more" {
  expect steady_fit(beats, [65, 255, 705, 1215, 2625])?.error == 65
  expect steady_fit(beats, [66, 254, 706, 1214, 2626]) is none
}

test "a steady answer that's far too fast or slow doesn't fit" {
  expect steady_fit(beats, beats.map(slot => slot * 240)) is none
  expect steady_fit(beats, beats.map(slot => slot * 400)) is none
}

test "too few taps or too many don't fit" {
  expect steady_fit(beats, []) is none
  expect steady_fit(beats, [0, 320, 640, 1280]) is none
  expect steady_fit(beats, [0, 320, 640, 1280, 2560, 2880]) is none
}
