// The phrase as a row of dots, with the player's thumps lined up underneath.
import ./chart { Chart, Dot }

// `lit` is the slot that she's playing.
pub view Score(chart: Chart, lit: Int?) {
  <div class="chart">
    <b class="name hers">"Mabel"</b>
    <b class="name yours">"You"</b>
    <div class="track" role="img" aria-label={chart.description}>
      for i, band in chart.bands key i {
        <div
          class="band"
          class.trouble={band.is_trouble}
          style.left="{band.from}%"
          style.width="{band.to - band.from}%"
        >
          <small>{band.title}</small>
        </div>
      }
      <svg>
        for i, tie in chart.ties key i {
          <line class.wrong={tie.is_wrong} x1="{tie.hers}%" y1="0" x2="{tie.yours}%" y2="100%"/>
        }
      </svg>
      for cell in chart.cells key cell.slot {
        <div
          class="cell {cell.kind.name}"
          class.offbeat={cell.slot % 2 == 1}
          class.lit={lit == cell.slot}
          class.spot={cell.is_spot}
          style.left="{cell.x}%"
        >
          <span>{cell.word}</span>
          <i></i>
        </div>
      }
      for i, dot in chart.dots key i { <Thump dot={dot}/> }
    </div>
  </div>
}

view Thump(dot: Dot) {
  <div class="dot {dot.kind.name}" style.left="{dot.x}%">
    <i></i>
    if not dot.label.is_empty() { <span>{dot.label}</span> }
  </div>
}
