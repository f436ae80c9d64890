// Simulated players who have two habits at once. These tests go by how an answer was played, and
// not by how she lines it up.
import random
import ./helpers { phrases_of_three }
import ./judge { judge }
import ./mistake { Habit, main_mistake }
import ./phrase { Figure, Phrase }

// The taps of a shaky player, or none if the phrase gives no room for one of their habits.
fn perform(phrase: Phrase, habits: [Habit], edit rng: random.Rng) -> List<Int>? {
  pulse = rng.between(300, 340)
  slide = slide_of(habits.has(:rushing), habits.has(:dragging))
  swallowed = if habits.has(:swallowing) { some(try rng.choice(phrase.rests())) } else { none }
  var taps = List<Int>()
  for slot in phrase.beats() {
    cut = if swallowed is some(rest) and slot > rest { pulse * 3 / 2 } else { 0 }
    taps.push(slot * pulse + slot * slot * slide - cut + rng.between(-35, 35))
  }

  // A tempo can't slide both ways, so this player is early with one tap and late with another.
  if habits.has(:rushing) and habits.has(:dragging) {
    var inner = List.filled_by(taps.size - 2, i => i + 1)
    rng.shuffle(edit inner)
    taps[inner[0]] -= 170
    taps[inner[1]] += 170
  }

  if habits.has(:dropping) { _ = taps.remove(rng.below(taps.size)) }
  if habits.has(:adding) { taps.push(taps[rng.below(taps.size)] + 130) }
  taps.sorted()
}

table slide_of(is_rushing: Bool, is_dragging: Bool) -> Int {
  true  | false => -6
  false | true  => 7
  _     | _     => 0
}

// The percentages of answers in which the habit that she names and cures is one of the two, and in
// which she finds both and no other.
fn rates(first: Habit, second: Habit) -> (Int, Int) {
  var rng = random.new(7), tries = 0, named = 0, found = 0
  for phrase in phrases_of_three() {
    taps = perform(phrase, [first, second], edit rng) else continue
    mistakes = judge(phrase, taps).mistakes
    habits = Set.of(mistakes.map(mistake => mistake.fault.habit))
    tries += 1
    if main_mistake(mistakes) is some(main) and [first, second].has(main.fault.habit) { named += 1 }
    if habits == Set.of([first, second]) { found += 1 }
  }

  (named * 100 / tries, found * 100 / tries)
}

// Each floor is a little under what she managed with four seeds, to catch a change for the worse.
test "she mostly names one of a player's two habits, and finds both" {
  set_time_limit(120s)
  (first, second, least_named, least_found) = each(
    (Habit.rushing, Habit.dragging, 95, 70),
    (:rushing, :dropping, 90, 80),
    (:rushing, :swallowing, 95, 65),
    (:rushing, :adding, 90, 80),
    (:dragging, :dropping, 95, 95),
    (:dragging, :swallowing, 85, 60),
    (:dragging, :adding, 95, 90),
    (:dropping, :swallowing, 95, 70),
    // This player makes the right number of taps, which she often takes for mistimed beats.
    (:dropping, :adding, 60, 60),
    (:swallowing, :adding, 95, 90),
  )
  (named, found) = rates(first, second)
  expect named >= least_named and found >= least_found
}

test "on top of another habit, a missing tap costs at most one more mistake nine times in ten" {
  set_time_limit(120s)
  habit = each(Habit.rushing, :dragging, :swallowing, :adding)
  var rng = random.new(7), tries = 0, fair = 0
  for phrase in phrases_of_three() {
    var taps = perform(phrase, [habit], edit rng) else continue
    before = judge(phrase, taps).mistakes.size
    _ = taps.remove(rng.below(taps.size))
    tries += 1
    if judge(phrase, taps).mistakes.size <= before + 1 { fair += 1 }
  }

  expect fair * 10 >= tries * 9
}

test "a shaky player who misses one beat and mistimes one thump makes two mistakes at most" {
  set_time_limit(120s)
  var rng = random.new(7), overcharged = 0
  for _ in 0..1500 {
    phrase = Phrase { figures: List.filled_by(rng.between(1, 4), _ => Figure.all[rng.below(8)]) }
    pulse = rng.between(290, 350)
    var taps = phrase.beats().map(slot => slot * pulse + rng.between(-35, 35))
    if taps.size < 4 { continue }
    _ = taps.remove(rng.between(1, taps.size - 2))
    taps[rng.between(1, taps.size - 2)] += rng.between(150, 220) * [-1, 1][rng.below(2)]
    if judge(phrase, taps).mistakes.size > 2 { overcharged += 1 }
  }

  expect overcharged == 0
}
