// Which clue the listener trusts: a row for each flute, and a dot for each answer or each set.
import ../art/lit_kite { LitKite }
import ../chart { Chart, Row }
import ../game
import ../lean { Answer }

// `finished` is for a set that was opened from the logbook's list, and is as it's listed there.
pub view ChartScreen(answers: [Answer], finished: Text? = none) {
  live chart = Chart.of_set(answers)

  <section class="sky centered">
    <figure>
      if finished is some(when) and game.listener_name is some(name) {
        <p id="whose" class="source"><bdi class="name">{name}</bdi> " · " <time>{when}</time></p>
      }
      <h2 tabindex="-1" autofocus aria-describedby={if finished is not none { "whose" }}>
        {@chart.headline()}
      </h2>
      <Plot chart={@chart} dot="answer"/>
      <figcaption>
        "Each dot is where you pointed, between the two clues. The kite is their average."
      </figcaption>
    </figure>
  </section>
  <section class="ground">
    if @chart.has_unsettled_row() {
      <p class="reassurance">
        "It's common to find no clear lean, since eight kites for each flute are few to go on. "
        "Another set may help."
      </p>
    }
    <p>
      "Most ears lean on timing for low notes and on loudness for high ones, whose waves come too "
      "fast to time. Lord Rayleigh worked that out in 1907, with tuning forks. Your headphones "
      "shape this chart too, so it's no hearing test."
    </p>
    <div class="buttons">
      <button on.click={game.start_crosswind()}>"Measure again"</button>
      <button class="primary" on.click={game.show_logbook()}>"See my logbook"</button>
    </div>
  </section>
}

pub view CombinedChart(sets: [List<Answer>]) {
  live chart = Chart.of_sets(sets)

  <figure class="compact">
    <p class="source">"Combined chart, from {sets.size.with_noun("set", "sets")}"</p>
    <h3>{@chart.headline()}</h3>
    <Plot chart={@chart} dot="set"/>
    <figcaption>
      "Each dot is one set's average. The kite is the average of all their answers."
      if @chart.has_unsettled_row() {
        " It's common to find no clear lean, and another set may help."
      }
    </figcaption>
  </figure>
}

// `dot` is what each dot stands for.
view Plot(chart: Chart, dot: Str) {
  for row in chart.rows { <FluteRow row={row} dot={dot}/> }
  <div class="axis" aria-hidden="true">
    <b class="loudness">"← Loudness"</b>
    <span>"Both"</span>
    <b class="timing">"Timing →"</b>
  </div>
}

view FluteRow(row: Row, dot: Str) {
  <div class="flute {row.flute.name}" class.unsettled={row.finding is none}>
    <p>
      <b>"{row.flute.label}s"</b>
      <span>" {100 - row.average}% loudness, {row.average}% timing"</span>
    </p>
    <div
      class="track"
      role="img"
      aria-label="Each {dot}'s lean toward timing: {row.dots.map(lean => "{lean}%").join(", ")}"
    >
      <div class="average" style.left="{row.average}%"><LitKite flute={row.flute}/></div>
      // Each dot has a height of its own, so that equal answers don't hide each other.
      for i, lean in row.dots key i {
        <i style.left="{lean}%" style.top="{14 + 72 * i / max(row.dots.size - 1, 1)}%"></i>
      }
    </div>
    if row.finding is none { <p class="mark">"Unsettled: no clear lean"</p> }
  </div>
}
