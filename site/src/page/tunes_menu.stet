// The controls for starting, opening and deleting tunes.
import icons { Icon }
import widgets/menus { Menu, MenuItem, RadioItem }
import widgets/toasts
import ../examples
import ../song { Song }
import ./desk
import ./librarian
import ./shelf

pub view NewButton() {
  <button class="ghost" aria-label="New" on.click={start_new()}>
    <Icon name={icons.plus}/><span class="wide-only">"New"</span>
  </button>
}

pub view TunesMenu() {
  <Menu class="ghost" aria-label="Tunes">
    view label() {
      <Icon name={icons.list_music}/><span class="wide-only">"Tunes"</span>
    }
    if not shelf.entries.is_empty() {
      <Section title="Saved in this browser">
        for entry in shelf.entries {
          <RadioItem
            checked={entry.id == desk.current.id}
            on.click={librarian.store_if_missing_and_open(entry)}
          >
            {entry.song.name()}
          </RadioItem>
        }
      </Section>
    }
    <Section title="Examples">
      for example in examples.all key example.title {
        <MenuItem on.click={librarian.open_unstored(example)}>{example.title}</MenuItem>
      }
    </Section>
    if desk.is_saved {
      <hr/>
      <MenuItem class="danger" on.click={delete_with_undo()}>
        <Icon name={icons.trash}/>"Delete this tune"
      </MenuItem>
    }
  </Menu>
}

view Section(title: Str, children: view()) {
  <div role="group" aria-label={title}>
    <small aria-hidden="true">{title}</small>
    children()
  </div>
}

task report_unreadable_tunes {
  run while shelf.is_unreadable

  toasts.show(
    "Your saved tunes can’t be read, so they aren’t listed. They haven’t been erased.",
    kind: :error,
    duration: 0s,
  )
}

fn start_new() {
  librarian.open_unstored(Song {})
  Window.focus("text")
}

action delete_with_undo() {
  overlap if running

  deleted = desk.current
  librarian.delete_current()
  if await toasts.show_with_button("Deleted “{deleted.song.name()}”.", "Undo") {
    librarian.store_if_missing_and_open(deleted)
  }
}
