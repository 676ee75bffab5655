// Which clue the listener trusts: a row for each flute, and a dot for each answer or each set.
import ../art/lit_kite { LitKite }
import ../combined { combined_average, combined_trust, set_averages }
import ../flute { Flute }
import ../game
import ../lean { Answer, Lean, average_lean, clear_trust, finding, in_words, leans }

// `finished` is for a set that was opened from the logbook's list, and is as it's listed there.
pub view ChartScreen(answers: [Answer], finished: Text? = none) {
  live unsettled = Flute.all.filter(flute => {
    not answers.is_empty() and clear_trust(answers, flute) is none
  })

  <section class="sky centered">
    <figure>
      if finished is some(when) and game.listener_name is some(name) {
        <p id="whose" class="source"><bdi class="name">{name}</bdi> " · " <time>{when}</time></p>
      }
      <h2 tabindex="-1" autofocus aria-describedby={if finished is not none { "whose" }}>
        {finding(answers) else "There aren't enough answers for a chart."}
      </h2>
      for flute in [Flute.high, Flute.low] {
        if average_lean(answers, flute) is some(average) {
          <Row
            flute={flute}
            dot="answer"
            leans={leans(answers, flute)}
            average={average}
            is_unsettled={@unsettled.has(flute)}
          />
        }
      }
      <Axis/>
      <figcaption>
        "Each dot is where you pointed, between the two clues. The kite is their average."
      </figcaption>
    </figure>
  </section>
  <section class="ground">
    if not @unsettled.is_empty() {
      <p class="reassurance">
        "It's common to find no clear lean, since eight kites for each flute are few to go on. "
        "Another set may help."
      </p>
    }
    <p>
      "Most ears lean on timing for low notes and on loudness for high ones, whose waves come too "
      "fast to time. Lord Rayleigh worked that out in 1907, with tuning forks. Your headphones "
      "shape this chart too, so it's no hearing test."
    </p>
    <div class="buttons">
      <button on.click={game.start_crosswind()}>"Measure again"</button>
      <button class="primary" on.click={game.show_logbook()}>"See my logbook"</button>
    </div>
  </section>
}

pub view CombinedChart(sets: [List<Answer>]) {
  live low = combined_trust(sets, :low)
  live high = combined_trust(sets, :high)

  <figure class="compact">
    <p class="source">"Combined chart, from {sets.size.with_noun("set", "sets")}"</p>
    <h3>{in_words(@low, @high)}</h3>
    for (flute, found) in [(Flute.high, @high), (Flute.low, @low)] key flute {
      if combined_average(sets, flute) is some(average) {
        <Row
          flute={flute}
          dot="set"
          leans={set_averages(sets, flute)}
          average={average}
          is_unsettled={found is none}
        />
      }
    }
    <Axis/>
    <figcaption>
      "Each dot is one set's average. The kite is the average of all their answers."
      if @low is none or @high is none {
        " It's common to find no clear lean, and another set may help."
      }
    </figcaption>
  </figure>
}

view Axis() {
  <div class="axis" aria-hidden="true">
    <b class="loudness">"← Loudness"</b>
    <span>"Both"</span>
    <b class="timing">"Timing →"</b>
  </div>
}

view Row(flute: Flute, dot: Str, leans: [Lean], average: Lean, is_unsettled: Bool) {
  <div class="flute {flute.name}" class.unsettled={is_unsettled}>
    <p>
      <b>"{flute.label}s"</b>
      <span>" {100 - average}% loudness, {average}% timing"</span>
    </p>
    <div
      class="track"
      role="img"
      aria-label="Each {dot}'s lean toward timing: {leans.map(lean => "{lean}%").join(", ")}"
    >
      <div class="average" style.left="{average}%"><LitKite flute={flute}/></div>
      // Each dot has a height of its own, so that equal answers don't hide each other.
      for i, lean in leans key i {
        <i style.left="{lean}%" style.top="{14 + 72 * i / max(leans.size - 1, 1)}%"></i>
      }
    </div>
    if is_unsettled { <p class="mark">"Unsettled: no clear lean"</p> }
  </div>
}
