import json
import ./logbook { Logbook }
import ./samples { Sample, saved_set }

test "sets are numbered from the oldest that's kept, and each line is one answer" {
  var answers = Sample.t.answers()
  last =
    answers.find_where(it => it.flute == :high and it.clues.timing == 60) else panic("it's there")
  answers.swap(last, 15)
  sets = [
    saved_set(Sample.z.answers(), "1970-01-01T00:00:00Z"),
    saved_set(answers, "2027-01-09T20:15:07.600Z"),
  ]
  logbook =
    json.decode_saved<Logbook>("\{\"stet_version\":2,\"dropped\":7,\"sets\":[{sets.join(",")}]}")
  text = answers_csv(logbook.sets)
  expect text.lines()[9] == "1,1970-01-01T00:00:00Z,yes,9,low,-30,60,0,67"
  expect text.lines()[32..] == ["2,2027-01-09T20:15:07Z,yes,16,high,60,-30,-30,0"]
}
