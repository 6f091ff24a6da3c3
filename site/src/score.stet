// Turns a song into bars of written notes, ready to be laid out.
import ./music/accidentals { Signed }
import ./music/bars
import ./music/value
import ./reading/tune { BarCheck, Problem, Tune, read_tune }
import ./song { Song }

pub data Score { song: Song, tune: Tune, bars: List<List<Signed>> }

pub fn Score.new(song: Song) -> Score {
  var tune = read_tune(song.text, song.clef)
  tune.problems.append(miscounts(song, tune.bar_checks))
  tune.problems.sort_by(problem => problem.span.start)
  divided = bars.divide(tune.notes.map(typed => typed.note), song.meter, song.first_bar())
  signed = divided.map(bar => accidentals.add_signs(song.key, bar.pieces))
  Score { song, tune, bars: signed }
}

// One slip puts every later "|" off by the same amount, so only the first of those is reported.
fn miscounts(song: Song, checks: [BarCheck]) -> List<Problem> {
  bar_ticks = song.meter.bar_ticks()
  var problems = List<Problem>(), last_excess = 0
  for check in checks {
    time = check.time + bar_ticks - song.first_bar()
    excess = if check.time == 0 { 0 } else { time % bar_ticks }
    if excess != 0 and excess != last_excess {
      place = "{value.in_quarters(excess)} into bar {song.bar_number(time / bar_ticks)}"
      message = "This bar line falls {place}. Check the lengths before it, the time and the pickup."
      problems.push(Problem { span: check.span, message })
    }

    last_excess = excess
  }

  problems
}

fn messages(song: Song) -> List<Text> {
  Score(song).tune.problems.map(problem => "{problem.message.cut('.').0}")
}

test "a typed bar line checks the counting" {
  expect messages(Song { text: "C2 D2 | E4 |" }) == []
  expect messages(Song { text: "| C | D4 | E3", pickup: 24 }) == []
  expect messages(Song { text: "C4 | D. | E4 | F4 |" })
    == ["This bar line falls 1½ quarters into bar 2"]
  expect messages(Song { text: "C | D |", pickup: 24 })
    == ["This bar line falls 1 quarter into bar 1"]
}
