// The figures that have been learned, and what Mabel has noticed.
import icons { Icon }
import ../rules/mistake { Habit }
import ../rules/notebook { Notebook, bananas_to_master }
import ../rules/phrase { Figure, figure_slots }

pub view Figures(notes: Notebook) {
  <section>
    <h2>"Your figures" <small>"{notes.mastered().size} of {Figure.all.size} mastered"</small></h2>
    <ul class="figures">
      for figure in Figure.all {
        bananas = notes.bananas_for(figure)
        <li
          class.mastered={notes.has_mastered(figure)}
          aria-current={if notes.learning() == figure { some("step") } else { none }}
        >
          <span class="pattern" aria-hidden="true">
            for step in 0..figure_slots { <i class.struck={figure.strikes(step)}></i> }
          </span>
          <span class="title">{figure.title}</span>
          <span class="bananas" role="img" aria-label="{bananas} of {bananas_to_master} bananas">
            for i in 0..bananas_to_master {
              <span class.won={i < bananas}><Icon name={icons.banana}/></span>
            }
          </span>
        </li>
      }
    </ul>
  </section>
}

pub view Habits(notes: Notebook) {
  live most = Habit.all.map(habit => notes.times_caught(habit)).max() else 0

  <section>
    <h2>"Mabel's notebook"</h2>
    if @most == 0 {
      <p>"Not a mark against you so far. When you slip, I'll note what kind of slip it was."</p>
    } else {
      <ul class="habits">
        for habit in Habit.all {
          times = notes.times_caught(habit)
          <li class.worry={notes.worry?.fault.habit == habit}>
            <span>{habit.title}</span>
            <span class="bar"><i style.width="{times * 100 / @most}%"></i></span>
            <b>"{times}"</b>
          </li>
        }
      </ul>
      <p class="progress">"Slips crossed off: {notes.crossed_off.size} of {notes.slips.size}"</p>
      if notes.worry is some(slip) {
        <p class="plan">"To cure: you {slip.fault.habit.deed} in {slip.figure.title}."</p>
      } else {
        <p class="plan">"Nothing to cure just now."</p>
      }
    }
  </section>
}
