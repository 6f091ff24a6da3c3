// The controls for starting, opening and deleting tunes.
import icons { Icon }
import widgets/menus { Menu, MenuItem, RadioItem }
import widgets/toasts
import ../examples
import ../song { Song }
import ./desk

pub view NewButton() {
  <button class="ghost" aria-label="New" on.click={start_new()}>
    <Icon name={icons.plus}/><span class="wide-only">"New"</span>
  </button>
}

pub view TunesMenu() {
  <Menu class="ghost" aria-label="Tunes">
    view label() {
      <Icon name={icons.list_music}/><span class="wide-only">"Tunes"</span>
    }
    if not desk.entries.is_empty() {
      <Section title="Saved in this browser">
        for entry in desk.entries {
          <RadioItem checked={entry.id == desk.current.id} on.click={desk.open(entry)}>
            {entry.song.name()}
          </RadioItem>
        }
      </Section>
    }
    <Section title="Examples">
      for example in examples.all key example.title {
        <MenuItem on.click={desk.open_copy(example)}>{example.title}</MenuItem>
      }
    </Section>
    if desk.is_saved {
      <hr/>
      <MenuItem class="danger" on.click={delete_with_undo()}>
        <Icon name={icons.trash}/>"Delete this tune"
      </MenuItem>
    }
  </Menu>
}

view Section(title: Str, children: view()) {
  <div role="group" aria-label={title}>
    <small aria-hidden="true">{title}</small>
    children()
  </div>
}

task report_unreadable_tunes {
  run while desk.is_unreadable

  toasts.show(
    "Your saved tunes can’t be read, so they aren’t listed. They haven’t been erased.",
    kind: :error,
    duration: 0s,
  )
}

fn start_new() {
  desk.open_copy(Song {})
  Window.focus("text")
}

action delete_with_undo() {
  overlap if running

  deleted = desk.current
  desk.delete_current()
  if await toasts.show_with_button("Deleted “{deleted.song.name()}”.", "Undo") {
    desk.open(deleted)
  }
}
