// The field that the tune is typed in. It's a textarea with clear text, over a colored copy.
import browser
import icons { Icon }
import ../reading/runs { runs_of }
import ../reading/words { Span }
import ../song { Song }
import ./desk
import ./player
import ./scrolling

const placeholder = "C C G G A A G2\nTwin-kle, twin-kle, lit-tle star"
const max_problems_shown = 3

pub view Editor() {
  live colored = runs_of(desk.song.text, desk.tune, player.lit, turn: player.turn)

  <div class="editor" on.mount={document.on_selectionchange(_ => follow_caret())}>
    <div class="layers">
      <div class="copy" aria-hidden="true">
        for i, run in @colored key i {
          <span class={run.tint.name} data-start={run.start}>{run.text}</span>
        }
        // Without this, an empty last line would have no height.
        "\n"
      </div>
      <textarea
        key={desk.edition}
        id="text"
        aria-label="Notes and lyrics"
        placeholder={placeholder}
        spellcheck="false"
        autocapitalize="off"
        autocorrect="off"
        value={desk.song.text}
        on.input={
          desk.revise(Song { ..desk.song, text: value })
          follow_caret()
        }
      ></textarea>
    </div>
  </div>
}

pub view Problems() {
  problems = desk.tune.problems

  <div class="problems" role="status">
    for i, problem in problems[..min(problems.size, max_problems_shown)] key i {
      <button class="plain" on.click={select_text(problem.span)}>
        <Icon name={icons.circle_alert}/>{problem.message}
      </button>
    }
    if problems.size > max_problems_shown {
      <small>"and {problems.size - max_problems_shown} more"</small>
    }
  </div>
}

// The browser counts places in text in UTF-16 units, and spans count bytes.
pub fn select_text(span: Span) {
  field = document.element("textarea#text")
  text = desk.song.text
  field.set_selection_range(
    text.first_bytes(span.start).utf16_size(),
    text.first_bytes(span.end).utf16_size(),
  )
  field.focus(prevent_scroll: true)
  scrolling.bring_into_view("[data-start='{span.start}']")
}

fn follow_caret() {
  field = document.element("textarea#text")
  if document.active_element?.id != field.id { return }
  desk.move_caret(String.slice(field.value, 0, field.selection_start).size)
}
