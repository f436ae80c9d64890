// The clearing, with both gorillas in it and room for what Mabel says.
import ./gorilla { Gorilla }
import ./jungle { Jungle }
import ../acting/show { Pose }

pub view Stage(teacher: Pose, pupil: Pose, is_night: Bool, children: view()) {
  <section class="stage" aria-label="The clearing">
    <Jungle is_night={is_night}/>
    <div class="speech" role="status">children()</div>
    <div class="teacher">
      <Gorilla mood={teacher.mood} hand={teacher.hand}/>
      if not teacher.word.is_empty() {
        <b
          class="shout"
          class.whisper={teacher.mood == :hushing}
          key={teacher.slot else -1}
          aria-hidden="true"
        >
          {teacher.word}
        </b>
      }
    </div>
    <div class="pupil"><Gorilla mood={pupil.mood} hand={pupil.hand} is_pupil={true}/></div>
  </section>
}
