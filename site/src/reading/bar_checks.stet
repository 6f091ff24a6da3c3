// Checks that each "|" that was typed among the notes falls on a bar line.
import ../music/value { in_quarters }
import ../song { Song }
import ./problem { Problem }
import ./words { Span }

// A "|" that was typed this many ticks into the tune. It only asks for the counting to be checked.
pub data BarCheck { time: Int, span: Span }

// One slip puts every later "|" off by the same amount, so only the first of those is reported.
pub fn miscounts(song: Song, checks: [BarCheck], tune_ticks: Int) -> List<Problem> {
  bar_ticks = song.meter.bar_ticks()
  var problems = List<Problem>(), last_excess = 0
  for check in checks {
    // The last bar may be short by the length of the pickup.
    if check.time == tune_ticks and tune_ticks % bar_ticks == 0 { continue }
    time = check.time + bar_ticks - song.first_bar()
    excess = if check.time == 0 { 0 } else { time % bar_ticks }
    if excess != 0 and excess != last_excess {
      place = match song.bar_number(time / bar_ticks) {
        some(number) => "{in_quarters(excess)} into bar {number}"
        none => "{in_quarters(check.time)} into the pickup"
      }

      message = "This bar line falls {place}. Check the lengths before it, the time and the pickup."
      problems.push(Problem { span: check.span, message })
    }

    last_excess = excess
  }

  problems
}
