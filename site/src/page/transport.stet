// The controls for playback.
import icons { Icon }
import ../song { Song }
import ./desk
import ./player

pub view Transport() {
  <div class="transport">
    <button
      class="primary"
      disabled={desk.score is none or desk.tune.notes.is_empty()}
      on.click={player.toggle()}
    >
      if player.is_playing {
        <Icon name={icons.square}/> "Stop"
      } else {
        <Icon name={icons.play}/> "Play"
      }
    </button>
    <input
      type="range"
      aria-label="Quarter notes per minute"
      min="40"
      max="220"
      value={desk.song.tempo}
      on.input={desk.revise(Song { ..desk.song, tempo: value })}
    />
    <span class="tempo">"♩ = {desk.song.tempo}"</span>
  </div>
}
