// A listener's answers as CSV. No cell has text that anyone typed, so none can run as a formula.
import csv
import time
import ./logbook { KeptSet }

pub const file_name = "kite-answers.csv"

const header = "set,finished,counted,kite,flute,timing_deg,loudness_deg,pointed_deg,lean_percent"

pub fn answers_csv(sets: [KeptSet]) -> Text {
  var out = csv.Writer.for_programs(',', line_ending: :lf)
  for name in header.split(',') { out.write_cell(name) }
  out.end_row()
  for set_index, set in sets {
    for kite_index, answer in set.answers {
      out.write_row([
        "{set_index + 1}",
        if set.finished is some(finished) { in_utc(finished) } else { "" },
        if set.is_counted { "yes" } else { "no" },
        "{kite_index + 1}",
        answer.flute.name,
        "{answer.clues.timing}",
        "{answer.clues.loudness}",
        "{answer.pointed}",
        "{answer.lean()}",
      ])
    }
  }

  out.take_text()
}

fn in_utc(moment: Moment) -> Text { time.Timestamp.of(moment.round_down(1s)).format_fixed(0) }

expect in_utc(Moment.epoch()) == "1970-01-01T00:00:00Z"
expect in_utc(Moment.from_ms(1_799_525_707_999)) == "2027-01-09T20:15:07Z"
