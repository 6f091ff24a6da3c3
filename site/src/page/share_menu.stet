// The ways to get a tune out of the page, and the way that a link brings one in.
import browser
import icons { Icon }
import router
import widgets/menus { Menu, MenuItem }
import widgets/toasts
import ../engraving/picture
import ../limits { too_long_message }
import ../links
import ./desk
import ./librarian

pub view ShareMenu() {
  <Menu class="ghost" aria-label="Share">
    view label() {
      <Icon name={icons.share}/><span class="wide-only">"Share"</span>
    }
    <MenuItem on.click={Window.print()}><Icon name={icons.printer}/>"Print"</MenuItem>
    <MenuItem on.click={download_picture()}><Icon name={icons.image}/>"Download as SVG"</MenuItem>
    <MenuItem on.click={copy_link()}><Icon name={icons.link}/>"Copy a link"</MenuItem>
  </Menu>
}

fn download_picture() {
  score = desk.score else {
    toasts.show(too_long_message, kind: :error)
    return
  }

  Files.download(Files.from_bytes("{desk.song.name()}.svg", "image/svg+xml", picture.to_svg(score)))
}

action copy_link() {
  skip if running

  address = window.location.href
  if not await Clipboard.write("{address.cut('#').0}#{links.to_fragment(desk.song)}") {
    toasts.show("This browser wouldn’t copy the link.", kind: :error)
  } else if desk.score is none {
    toasts.show("Copied a link, but its tune is too long to be opened.", kind: :warning)
  } else {
    toasts.show("Copied a link that holds the whole tune.", kind: :success)
  }
}

task open_links {
  restart on router.fragment()

  if router.fragment().is_empty() { return }
  match links.from_fragment(router.fragment()) {
    some(shared) => if not librarian.store_link_and_open(shared) {
      toasts.show(too_long_message, kind: :error)
    }
    none => toasts.show("That link’s tune can’t be read. It may have been cut short.", kind: :error)
  }

  // If the link stayed in the address, a reload would open it in place of the edited tune.
  router.replace("/")
}
