// What a chart shows, whether it's of one set or of several.
import ./combined { combined_average, combined_trust, set_averages }
import ./flute { Flute }
import ./lean { Answer, Lean, Trust, average_lean, clear_trust, leans }

// A flute with no finding has no clear lean, and its row is marked as unsettled.
pub data Row { key flute: Flute, dots: List<Lean>, average: Lean, finding: Trust? }

// A flute with no answers has no row.
pub data Chart { rows: List<Row> }

const top_to_bottom = [Flute.high, Flute.low]

pub fn Chart.of_set(answers: [Answer]) -> Chart {
  rows = top_to_bottom.filter_map(flute => some(Row {
    flute,
    dots: leans(answers, flute),
    average: try average_lean(answers, flute),
    finding: clear_trust(answers, flute),
  }))

  Chart { rows }
}

pub fn Chart.of_sets(sets: [List<Answer>]) -> Chart {
  rows = top_to_bottom.filter_map(flute => some(Row {
    flute,
    dots: set_averages(sets, flute),
    average: try combined_average(sets, flute),
    finding: combined_trust(sets, flute),
  }))

  Chart { rows }
}

pub fn Chart.has_unsettled_row(self) -> Bool { @rows.any(row => row.finding is none) }

pub fn Chart.headline(self) -> Text {
  [high, low] = @rows else return "There aren't enough answers for a chart."
  in_words(low.finding, high.finding)
}

fn in_words(low: Trust?, high: Trust?) -> Text {
  if low is none and high is none {
    return "There's no clear lean for either low or high flutes."
  }

  opening = if low is some(found) { "You trust {found.phrase}" } else { "There's no clear lean" }
  if low == high { return "{opening} for low and high flutes alike." }

  ending = match high {
    none => "there's no clear lean"
    some(found) if low is none => "you trust {found.phrase}"
    some(found) => "{found.phrase}"
  }

  "{opening} for low flutes, and {ending} for high ones."
}
