import icons { Icon }
import widgets/dialog
import ./cast
import ./lesson
import ./rules/judge { judge }
import ./rules/notebook { Notebook }
import ./rules/steady { is_rising }
import ./sound/speaker { Speaker, WebAudio }
import ./views/chart
import ./views/controls { Controls, SideButton, press_by_key }
import ./views/journal
import ./views/lane { Lane, Recap }
import ./views/score { Score }
import ./views/speeds { Speeds }
import ./views/stage { Stage }

with Speaker = WebAudio {}

// She never judges a lone thump, or taps that are out of order.
claim before judge(_, taps) { taps.size >= 2 and is_rising(taps) }

// She never starts a phrase quicker than the player chose.
claim before lesson.demonstrate(_, speed, _) { speed.pulse >= lesson.notes.pacing.choice.pulse }

// The notebook gets only her verdicts, each with its own phrase, and is erased only after a yes.
// All else that's saved is a choice of speed.
claim before lesson.write_down(played, _, verdict) { judge(played.phrase, _) returned verdict }
claim before lesson.erase_notes() { dialog.confirm returned true }
claim never uses Storage.set except [lesson.write_down, lesson.save_choice, lesson.erase_notes]

// Nothing but her verdict on an exercise can cross off its slip, so no duet or choice does.
claim before Notebook.cross_off(_, played, verdict) { judge(played.phrase, _) returned verdict }

view Page() {
  <main class="page light" on.keydown={if event.key == " " { press_by_key(event) }}>
    <header>
      <h1>"Chest Beating Lessons"</h1>
      <p>"for people who believe they have no rhythm"</p>
      <div class="tools">
        <Speeds/>
        <SideButton aria-label="Start over" on.choose={lesson.start_over()}>
          <Icon name={icons.eraser}/><span class="wide-only">"Start over"</span>
        </SideButton>
      </div>
    </header>
    <div class="lesson">
      <Stage
        teacher={cast.teacher}
        pupil={cast.pupil}
        is_night={lesson.phase is :duetting(_, _) | :bowing(_, _)}
      >
        <h2 class="headline">{cast.words.headline}</h2>
        <p class="detail">{cast.words.detail}</p>
        for piece in cast.news { <p class="news about-{piece.topic.name}">{piece.words}</p> }
      </Stage>
      <div class="sheet"><Sheet/></div>
      <Controls/>
    </div>
    <aside>
      <journal.Figures notes={lesson.notes}/>
      <journal.Habits notes={lesson.notes}/>
    </aside>
    <dialog.ConfirmDialog/>
  </main>
}

// Whatever belongs on the paper under the clearing.
view Sheet() {
  live drawing = match lesson.phase {
    :calling(exercise, _) | :paused(exercise) => some(chart.while_playing(exercise, []))
    :listening(exercise, answer) => some(chart.while_playing(exercise, answer.scaled()))
    :reviewing(attempt) => some(chart.lined_up(attempt.exercise.phrase, attempt.verdict))
    else => none
  }

  if @drawing is some(drawing) {
    <Score chart={drawing} lit={cast.teacher.slot}/>
  } else if lesson.phase is :duetting(duet, tally) {
    <Lane duet={duet} tally={tally}/>
  } else if lesson.phase is :bowing(duet, tally) {
    <Recap duet={duet} tally={tally}/>
  } else {
    <ol class="steps">
      <li><b>"Listen"</b>"Mabel beats out a short phrase, and waits."</li>
      <li><b>"Answer"</b>"Copy it with the big button. A little faster or slower is fine."</li>
      <li><b>"Be cured"</b>"She works out what went wrong, and invents a phrase for it."</li>
    </ol>
  }
}
