// Explains the selected note.
import icons { Icon }
import ../explanation { explain }
import ./desk
import ./player

pub view Inspector() {
  <div class="inspector">
    if desk.selected is some(index)
        and desk.score is some(score)
        and explain(score, index) is some(found) {
      <strong>{found.name}</strong>
      <p>{found.details}</p>
      <button
        class="icon"
        aria-label="Play from here"
        data-tip="Play from here"
        on.click={player.play_from(index)}
      >
        <Icon name={icons.step_forward}/>
      </button>
    } else {
      <p class="muted">"Click a note to hear it and find its letter."</p>
    }
  </div>
}
