// The duet's score, which slides past a line as it's played, and the summary that follows it.
import ../lesson
import ../rules/duet { Duet, Tally }
import ../rules/phrase { Figure, figure_slots }

pub view Lane(duet: Duet, tally: Tally) {
  live open_from = duet.first_open_slot(lesson.duet_time)

  <div class="lane" role="img" aria-label="The duet's score">
    <div class="line"></div>
    <Belt pulse={duet.speed.pulse}>
      for slot in 0..=duet.last_slot() {
        <div class="slot" class.bar={slot % figure_slots == 0}>
          if duet.player_at(slot) != :pupil {
            <div class="hers"><Mark duet={duet} slot={slot}/></div>
          }
          if duet.is_pupils(slot) {
            <div
              class="yours"
              class.landed={tally.landed.has(slot)}
              class.missed={slot < @open_from and not tally.landed.has(slot)}
            >
              <Mark duet={duet} slot={slot}/>
            </div>
          }
        </div>
      }
    </Belt>
    <b class="name hers">"Mabel"</b>
    <b class="name yours">"You"</b>
  </div>
}

// It's a view of its own so that a frame redraws nothing else.
view Belt(pulse: Int, children: view()) {
  <div class="belt" style.translate="calc(var(--slot) * {F64(-lesson.duet_time) / F64(pulse)})">
    children()
  </div>
}

view Mark(duet: Duet, slot: Int) {
  if duet.rests_at(slot) {
    <span>"shh"</span><i class="rest"></i>
  } else if not duet.word_at(slot).is_empty() {
    <span>{duet.word_at(slot)}</span><i class="beat"></i>
  }
}

pub view Recap(duet: Duet, tally: Tally) {
  <ul class="recap" aria-label="The beats that you landed in each figure">
    for figure in Figure.all {
      beats = duet.pupil_beats_in(figure)
      if beats.is_empty() { continue }
      landed = beats.count(slot => tally.landed.has(slot))
      <li class.whole={landed == beats.size}><b>"{landed}/{beats.size}"</b>" {figure.title}"</li>
    }
  </ul>
}
