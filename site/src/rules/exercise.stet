// A phrase for the player to copy, and why Mabel has set it.
import ./mistake { Mistake }
import ./phrase { Figure, Phrase, figure_slots }
import ./slip { Slip, slip_of }

// A cure treats the mistake that was just made. A lesson teaches a figure, and goes back over an
// older mistake as it does.
pub type Purpose = cure | lesson(Figure)

// `target` is none only for a player who has never made a mistake.
pub data Exercise { phrase: Phrase, purpose: Purpose, target: Slip? }

// The slots at which the phrase gives a chance to make the targeted mistake again.
pub fn Exercise.trouble_spots(self) -> List<Int> {
  claim every spot: Int {
    result.has(spot)
      == (@target is some(slip) and any index in 0..@phrase.figures.size {
        @phrase.figures[index] == slip.figure and spot == index * 4 + slip.step
      })
  }

  slip = @target else return []
  var spots = List<Int>()
  for index, figure in @phrase.figures {
    if figure == slip.figure { spots.push(index * figure_slots + slip.step) }
  }

  spots
}

// Wherever an exercise has the figure of a slip, it asks for the very thing that went wrong: a
// thump where that was a beat, and silence where it was a rest.
pub proof fn trouble_comes_again(played: Phrase, mistake: Mistake, exercise: Exercise) {
  require 0 <= mistake.slot <= played.last_slot()
  require exercise.target == slip_of(played, mistake)
  claim every spot in exercise.trouble_spots() {
    exercise.phrase.beats().has(spot) == played.beats().has(mistake.slot)
      and exercise.phrase.rests().has(spot) == played.rests().has(mistake.slot)
  }
}
