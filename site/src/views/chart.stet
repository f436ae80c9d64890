// Works out where everything in the score goes. Positions are percentages of its width.
import ../rules/exercise { Exercise }
import ../rules/mistake { Fault, figure_at_fault, main_mistake }
import ../rules/phrase { Phrase, figure_slots }
import ../rules/steady { Pace, her_pulse }
import ../rules/verdict { Verdict }

pub data Chart {
  description: Text,
  bands: List<Band>,
  cells: List<Cell>,
  dots: List<Dot>,
  ties: List<Tie> = [],
}

// A figure's name, and the stretch that it covers.
pub data Band { title: Text, from: F64, to: F64, is_trouble: Bool }

// One slot of her row.
pub data Cell { slot: Int, x: F64, kind: CellKind, word: Text, is_spot: Bool }
pub type CellKind = beat | rest | gap

// A thump in the player's row, or a hole where one should have been.
pub data Dot { x: F64, kind: DotKind, label: Text = "" }
pub type DotKind = unjudged | right | wrong | hole

// The line from a beat to the thump that answered it.
pub data Tie { hers: F64, yours: F64, is_wrong: Bool }

// The slots that are in view. It widens to take in thumps that fall outside the phrase.
data Ruler { from: F64, to: F64 }

fn Ruler.new(phrase: Phrase, slots: [F64]) -> Ruler {
  Ruler {
    from: min(0.0, slots.min() else 0.0) - 0.6,
    to: max(F64(phrase.last_slot()), slots.max() else 0.0) + 0.7,
  }
}

fn Ruler.x(self, slot: F64) -> F64 { ((slot - @from) / (@to - @from) * 1000.0).round() / 10.0 }

fn slot_at(pace: Pace, time: Int) -> F64 { F64(time - pace.start) / F64(pace.pulse) }

// An answer so far, scaled to Trot. Nothing is known about its tempo yet, so it's laid out at hers.
pub fn while_playing(exercise: Exercise, taps: [Int]) -> Chart {
  phrase = exercise.phrase
  slots = taps.map(time => slot_at(Pace { start: taps[0], pulse: her_pulse }, time))
  ruler = Ruler(phrase, slots)
  is_local = exercise.target is some(slip) and not slip.fault.is_throughout()
  Chart {
    description: "Her phrase is: {spoken(phrase)}",
    bands: bands(phrase, ruler, index => exercise.target?.figure == phrase.figures[index]),
    cells: cells(phrase, ruler, if is_local { exercise.trouble_spots() } else { [] }),
    dots: slots.map(slot => Dot { x: ruler.x(slot), kind: :unjudged }),
  }
}

// A finished answer, stretched to fit her phrase. Its thumps come first and in the order that they
// were played, so that each slides from where it was.
pub fn lined_up(phrase: Phrase, verdict: Verdict) -> Chart {
  taps = (verdict.pairs.map(pair => pair.time) + verdict.extras).sorted()
  holes = verdict.mistakes
    .filter(mistake => mistake.fault == :dropped)
    .map(mistake => place_of_hole(verdict, mistake.slot))
  ruler = Ruler(phrase, taps.map(time => slot_at(verdict.pace, time)) + holes)
  trouble = main_mistake(verdict.mistakes).map(mistake => figure_at_fault(phrase, mistake))
  thumps = taps.map(time => {
    label = remark_on(verdict, time)
    Dot {
      x: ruler.x(slot_at(verdict.pace, time)),
      kind: if label is none { :right } else { :wrong },
      label: label else "",
    }
  })

  Chart {
    description: "Her phrase is: {spoken(phrase)} Your answer has {verdict.mistakes.size.with_noun("mistake", "mistakes")}.",
    bands: bands(phrase, ruler, index => trouble == index),
    cells: cells(phrase, ruler, []),
    dots: thinned(
      thumps + holes.map(slot => Dot { x: ruler.x(slot), kind: :hole, label: "dropped" })
    ),
    ties: verdict.pairs.map(pair => Tie {
      hers: ruler.x(F64(pair.slot)),
      yours: ruler.x(slot_at(verdict.pace, pair.time)),
      is_wrong: remark_on(verdict, pair.time) is not none,
    }),
  }
}

// A hole goes between the thumps on each side of it, wherever those have been moved to by other
// mistakes.
fn place_of_hole(verdict: Verdict, slot: Int) -> F64 {
  before = verdict.pairs.last_where(pair => pair.slot < slot) else return F64(slot)
  from = slot_at(verdict.pace, before.time)
  after =
    verdict.pairs.first_where(pair => pair.slot > slot) else return from + F64(slot - before.slot)
  share = F64(slot - before.slot) / F64(after.slot - before.slot)
  from + share * (slot_at(verdict.pace, after.time) - from)
}

// What's wrong with the thump at this time, if anything.
fn remark_on(verdict: Verdict, time: Int) -> Str? {
  pair = verdict.pairs.first_where(pair => pair.time == time) else return "extra"
  for mistake in verdict.mistakes {
    // A rest that's cut short shows in the first thump after it.
    blamed = if mistake.fault == :rest_cut_short {
      verdict.pairs.first_where(later => later.slot > mistake.slot)?.slot
    } else {
      some(mistake.slot)
    }

    if blamed == pair.slot and label_for(mistake.fault) is some(label) { return label }
  }

  none
}

table label_for(fault: Fault) -> Str? {
  :early                             => "early"
  :speeding_up                       => "sped up"
  :too_fast                          => "too fast"
  :late                              => "late"
  :slowing_down                      => "slowed"
  :too_slow                          => "too slow"
  :rest_cut_short                    => "rest cut short"
  :dropped or :rest_filled or :extra => none
}

// Labels that would run into an earlier one are left out. The dots still show what they are.
fn thinned(take dots: List<Dot>) -> List<Dot> {
  var labeled = List<F64>()
  for edit dot in dots {
    if labeled.any(x => (x - dot.x).abs() < 13.0) { dot.label = "" }
    if not dot.label.is_empty() { labeled.push(dot.x) }
  }

  dots
}

fn bands(phrase: Phrase, ruler: Ruler, is_trouble: fn(Int) -> Bool) -> List<Band> {
  List.filled_by(phrase.figures.size, index => Band {
    title: phrase.figures[index].title,
    from: ruler.x(F64(index * figure_slots) - 0.5),
    to: ruler.x(F64((index + 1) * figure_slots) - 0.58),
    is_trouble: is_trouble(index),
  })
}

fn cells(phrase: Phrase, ruler: Ruler, spots: [Int]) -> List<Cell> {
  List.filled_by(phrase.last_slot() + 1, slot => {
    word = phrase.said_at(slot)
    kind = if word.is_empty() {
      CellKind.gap
    } else if phrase.rests().has(slot) {
      :rest
    } else {
      :beat
    }

    Cell { slot, x: ruler.x(F64(slot)), kind, word, is_spot: spots.has(slot) }
  })
}

fn spoken(phrase: Phrase) -> Text {
  (phrase.beats() + phrase.rests()).sorted().map(slot => Text(phrase.said_at(slot))).join(" ")
}
