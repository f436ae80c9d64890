// Makes every sound from sine waves and noise. Times are in seconds, and frequencies in hertz.
import math { pi, tau }
import random
import ../acting/show { Sound }

pub const sample_rate = 44100.0

table duration(sound: Sound) -> F64 {
  :shaker               => 0.09
  :honk                 => 0.13
  :hoot                 => 0.17
  :small_thump or :bonk => 0.26
  :thump or :gulp       => 0.34
  :shh                  => 0.45
  :whistle              => 0.68
  :marimba              => 0.9
  :snore                => 1.15
}

table peak(sound: Sound) -> F64 {
  :thump or :small_thump               => 0.8
  :bonk or :gulp                       => 0.6
  :hoot or :marimba or :snore          => 0.35
  :honk or :whistle or :shaker or :shh => 0.22
}

pub fn samples(sound: Sound) -> List<F32> {
  length = duration(sound)
  var rng = random.new(1)
  var wave = List<F64>()
  for i in 0..(length * sample_rate).to_int_clamped(0, 1 << 20) {
    time = F64(i) / sample_rate

    // Both ends are faded, or they would click.
    edges = min(1.0, min(time / 0.001, (length - time) / 0.02))
    wave.push(edges * voice(sound, time, time / length, noise: rng.float() * 2.0 - 1.0))
  }

  if sound is :shh | :shaker {
    wave = band_passed(wave, if sound == :shh { 3200.0 } else { 6500.0 })
  }

  gain = peak(sound) / (wave.map(level => level.abs()).max() else 1.0)
  wave.map(level => F32(level * gain))
}

// The level at one moment. `progress` goes from 0 to 1 over the sound.
fn voice(sound: Sound, time: F64, progress: F64, noise: F64) -> F64 {
  swell = (pi * progress).sin()
  match sound {
    :thump => chest(118.0, time, noise)
    :small_thump => chest(185.0, time * 1.25, noise)
    :shaker => noise * min(1.0, time / 0.006) * fade(time, 0.022)
    :shh => noise * swell
    :marimba =>
      sine(392.0 * time) * fade(time, 0.22) + 0.35 * sine(1568.0 * time) * fade(time, 0.035)
    :hoot => reed(glide(300.0, 440.0, time, 0.07), brightness: 0.3) * swell
    :whistle => sine(glide(1700.0, 300.0, time, 0.45) + 0.8 * sine(11.0 * time))
    :bonk => (sine(glide(700.0, 420.0, time, 0.01)) + 0.6 * sine(1130.0 * time)) * fade(time, 0.05)
    :gulp => sine(glide(520.0, 110.0, time, 0.05) + 2600.0 * max(0.0, time - 0.16).pow(2.0)) * swell
    :snore => (reed(glide(62.0, 92.0, time, 0.6), brightness: 0.85) + 0.3 * noise) * swell
      * (1.2 + sine(23.0 * time))
    :honk => reed(glide(300.0, 370.0, time, 0.02), brightness: 0.8)
  }
}

// A cupped hand on a chest. The skin's note drops as it relaxes, and the air inside rings at odd
// multiples of it, as in a stopped pipe, which is what sounds hollow. Those also carry the thump on
// a speaker that's too small for its lowest note.
fn chest(frequency: F64, time: F64, noise: F64) -> F64 {
  skin = sine(glide(frequency * 1.9, frequency, time, 0.018)) * fade(time, 0.075)
  air = 0.75 * sine(3.0 * frequency * time) * fade(time, 0.045)
    + 0.4 * sine(5.1 * frequency * time) * fade(time, 0.022)
  slap = 0.3 * noise * fade(time, 0.004)
  skin + air + slap
}

fn sine(cycles: F64) -> F64 { (tau * cycles).sin() }
fn fade(time: F64, lifetime: F64) -> F64 { (-time / lifetime).exp() }

// How many cycles a note has been through, if it slides from one frequency toward another.
fn glide(from: F64, to: F64, time: F64, lifetime: F64) -> F64 {
  to * time + (from - to) * lifetime * (1.0 - fade(time, lifetime))
}

// A note with overtones, each of which is `brightness` times as strong as the one below.
fn reed(cycles: F64, brightness: F64) -> F64 {
  var level = 0.0
  for overtone in 0..8 {
    level += brightness.pow(F64(overtone)) * sine(F64(overtone + 1) * cycles)
  }

  level
}

// A state-variable filter, which keeps what's near one frequency.
fn band_passed(wave: [F64], frequency: F64) -> List<F64> {
  tuning = 2.0 * (pi * frequency / sample_rate).sin()
  var low = 0.0, band = 0.0
  wave.map(level => {
    low += tuning * band
    band += tuning * (level - low - 0.7 * band)
    band
  })
}
