// The listener's combined chart, and their kept sets, each of which can be opened or left out.
import browser
import fields
import locale
import extra/data_table
import ../download { answers_csv }
import ../flute { Flute }
import ../game
import ../lean { average_lean }
import ../logbook { KeptSet, Logbook, max_sets }
import ./chart { ChartScreen, CombinedChart }

pub view LogbookScreen(logbook: Logbook) {
  live counted = logbook.counted_sets()

  <section class="sky centered">
    <h2 tabindex="-1" autofocus>
      if game.listener_name is some(name) {
        "Logbook for " <bdi class="name">{name}</bdi>
      } else {
        "Logbook"
      }
    </h2>
    <div class="combined" class.steady={not logbook.sets.is_empty()}>
      if not @counted.is_empty() {
        <CombinedChart sets={@counted}/>
      } else if logbook.sets.is_empty() {
        <p>"There are no sets yet. Play a crosswind to begin your combined chart."</p>
      } else {
        <p>"No sets are counted. Tick one to see your combined chart."</p>
      }
    </div>
  </section>
  <section class="ground">
    <div class="buttons">
      <button on.click={game.start_crosswind()}>"Play a crosswind"</button>
      if not logbook.sets.is_empty() {
        <button on.click={Files.download(File([answers_csv(logbook.sets)], download.file_name))}>
          "Download my answers"
        </button>
      }
    </div>
    <div class="sets">
      if not logbook.sets.is_empty() { <Sets logbook={logbook}/> }
      <p>"The logbook keeps your latest {max_sets} crosswinds. One more drops the oldest."</p>
    </div>
  </section>
}

// There's no set if another tab has dropped it, or removed its listener.
pub view SavedChart(set: KeptSet?) {
  <ChartScreen answers={set?.answers else []} finished={set.map(finish_time)}/>
}

data Line { serial: Size, finished: Text, low: Text, high: Text, is_counted: Bool }
Line is fields.Fields

fn newest_first(logbook: Logbook) -> List<Line> {
  var lines = List<Line>()
  for i, set in reverse logbook.sets {
    lines.push(Line {
      serial: logbook.dropped + i,
      finished: finish_time(set),
      low: percentage(set, :low),
      high: percentage(set, :high),
      is_counted: set.is_counted,
    })
  }

  lines
}

fn finish_time(set: KeptSet) -> Text {
  if set.finished is some(finished) { locale.date_time(finished) } else { "Earlier" }
}

fn percentage(set: KeptSet, flute: Flute) -> Text {
  average = average_lean(set.answers, flute) else panic("a whole set has both flutes")
  "{average}% timing"
}

view Sets(logbook: Logbook) {
  live columns = [
    data_table.column("finished", "Finished", sortable: false),
    data_table.column("low", "Low flutes", sortable: false),
    data_table.column("high", "High flutes", sortable: false),
    data_table.column("is_counted", "Combined chart", sortable: false),
  ]
  live table = data_table.table(newest_first(logbook), line => "{line.serial}", @columns)

  <data_table.Table table={@table} label="Your sets, newest first" cards={false}>
    view cell(line, field) {
      match field {
        "finished" => <button id="set-{line.serial}" on.click={game.show_saved_chart(line.serial)}>
          {line.finished}
        </button>
        "is_counted" => <label>
          <input
            type="checkbox"
            checked={line.is_counted}
            on.change={game.count_set(line.serial, checked)}
          />
          "Count this set"
        </label>
        else => "{@table.cell_text(line, field)}"
      }
    }
  </data_table.Table>
}
