// Explains the selected note.
import ../explanation { explain }
import ./desk
import ./player

pub view Inspector() {
  <div class="inspector">
    if desk.selected is some(index) and explain(desk.score, index) is some(found) {
      <strong>{found.name}</strong>
      <p>{found.details}</p>
      <button class="small" on.click={player.play_from(index)}>"Play from here"</button>
    } else {
      <p class="muted">"Click a note to hear it and find its letter."</p>
    }
  </div>
}
