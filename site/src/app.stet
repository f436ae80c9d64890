import ./lesson
import ./views/controls { Controls, press_by_key }
import ./views/stage { Stage }

view Page() {
  // Firefox clicks a focused button as the space bar comes up, which would be a second thump.
  <main
    class="page light"
    on.keydown={if event.key == " " { press_by_key(event) }}
    on.keyup={if event.key == " " { event.prevent_default() }}
  >
    <header>
      <h1>"Chest Beating Lessons"</h1>
      <p class="wide-only">"for people who believe they have no rhythm"</p>
    </header>
    <div class="lesson">
      <Stage teacher={lesson.teacher_pose} pupil={lesson.pupil_pose} is_night={false}>
        <h2 class="headline">{lesson.words.headline}</h2>
        <p class="detail">{lesson.words.detail}</p>
      </Stage>
      <Controls/>
    </div>
  </main>
}
