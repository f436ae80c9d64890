import ./acting/show { Pose }
import ./views/stage { Stage }

view Page() {
  <main class="page light">
    <header>
      <h1>"Chest Beating Lessons"</h1>
      <p class="wide-only">"for people who believe they have no rhythm"</p>
    </header>
    <div class="lesson">
      <Stage teacher={Pose {}} pupil={Pose {}} is_night={false}>"Hello. I'm Mabel."</Stage>
    </div>
  </main>
}
