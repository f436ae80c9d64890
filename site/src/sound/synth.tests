// How strong one frequency is in a sound.
fn strength(sound: Sound, frequency: F64) -> F64 {
  var real = 0.0, imaginary = 0.0
  for i, level in samples(sound) {
    angle = tau * frequency * F64(i) / sample_rate
    real += F64(level) * angle.cos()
    imaginary += F64(level) * angle.sin()
  }

  (real * real + imaginary * imaginary).sqrt()
}

test "every sound can be heard, doesn't clip, and starts and ends in silence" {
  for sound in Sound.all {
    wave = samples(sound)
    expect wave.all(level => level.abs() <= 0.81) and wave.any(level => level.abs() > 0.2)
    expect wave[0] == 0.0 and wave[wave.size - 1].abs() < 0.01
  }
}

test "a thump is nearly at its loudest within 5 ms, and has died away before the next slot" {
  for sound in [Sound.thump, Sound.small_thump] {
    wave = samples(sound)
    expect wave[..220].any(level => level.abs() > 0.72)
    expect wave[wave.size - 2000..].all(level => level.abs() < 0.02)
  }
}

test "her thump is hollow, with its third harmonic and hardly any second or fourth" {
  expect strength(:thump, 354.0) > 3.0 * strength(:thump, 236.0)
  expect strength(:thump, 354.0) > 3.0 * strength(:thump, 472.0)
}
