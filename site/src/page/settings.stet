// The fields for a song's title, key, meter, clef, pickup and courtesy signs, and the buttons that
// transpose it.
import icons { Icon }
import widgets/toasts
import ../music/clef { Clef }
import ../music/key { Key, Mode }
import ../music/meter { Meter }
import ../music/value { Value }
import ../song { Song, pickups }
import ../transpose { transposed }
import ./desk

pub view Settings() {
  song = desk.song

  <div class="settings">
    <label class="half">
      "Title"
      <input
        key={desk.edition}
        value={song.title}
        placeholder="Untitled"
        on.input={desk.revise(Song { ..desk.song, title: value })}
      />
    </label>
    <div class="half pair">
      <label>
        "Clef"
        <select value={song.clef} on.change={desk.revise(Song { ..desk.song, clef: value })}>
          for clef in Clef.all { <option value={clef.name}>{clef.label}</option> }
        </select>
      </label>
      <label class="courtesy">
        <input
          type="checkbox"
          checked={song.has_courtesy_signs}
          on.change={desk.revise(Song { ..desk.song, has_courtesy_signs: checked })}
        />
        "Courtesy signs"
      </label>
    </div>
    <label>
      "Key"
      <select value={song.key.label()} on.change={choose_key(value)}>
        for mode in Mode.all {
          for choice in Key.all(mode) key choice.fifths {
            <option value={choice.label()}>{choice.label()}</option>
          }
        }
      </select>
    </label>
    <label>
      "Time"
      <select value={song.meter} on.change={desk.revise(Song { ..desk.song, meter: value })}>
        for meter in Meter.all { <option value={meter.name}>{meter.label()}</option> }
      </select>
    </label>
    <label>
      "Pickup"
      <select
        value={song.first_bar() % song.meter.bar_ticks()}
        on.change={desk.revise(Song { ..desk.song, pickup: value })}
      >
        <option value="0">"None"</option>
        for ticks in pickups(song.meter) { <option value="{ticks}">{pickup_name(ticks)}</option> }
      </select>
    </label>
    <Transposer/>
  </div>
}

view Transposer() {
  <div class="transposer">
    <span class="half">"Transpose"</span>
    <button aria-label="Down a semitone" data-tip="Down a semitone" on.click={transpose_by(-1)}>
      <Icon name={icons.arrow_down}/>
    </button>
    <button aria-label="Up a semitone" data-tip="Up a semitone" on.click={transpose_by(1)}>
      <Icon name={icons.arrow_up}/>
    </button>
  </div>
}

fn transpose_by(semitones: Int) {
  moved = transposed(desk.song, semitones) catch refusal {
    toasts.show(refusal.message, kind: :warning)
    return
  }

  // The letters change in length, so the caret has to follow its note.
  selected = desk.selected
  desk.rewrite(moved)
  if selected is some(index) and desk.tune.notes.get(index) is some(typed) {
    desk.move_caret(typed.span.start)
  }
}

fn choose_key(label: Str) {
  chosen = Mode.all.flat_map(Key.all).first_where(choice => choice.label() == label) else return
  desk.revise(Song { ..desk.song, key: chosen })
}

fn pickup_name(ticks: Int) -> Text {
  unit = [Value.quarter, :eighth].first_where(value => ticks % value.ticks == 0) else :sixteenth
  (ticks / unit.ticks).with_noun(unit.label(), "{unit.label()}s")
}
