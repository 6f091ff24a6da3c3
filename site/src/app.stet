import icons { Icon }
import extra/panes { Pane, Panes }
import widgets/toasts
import widgets/tooltips
import ./page/editor { Editor, Problems }
import ./page/guide { Essentials, HelpButton }
import ./page/inspector { Inspector }
import ./page/keys
import ./page/layout { Layout }
import ./page/settings { Settings }
import ./page/share_menu { ShareMenu }
import ./page/sheet { Sheet }
import ./page/speaker { Speaker, WebSpeaker }
import ./page/transport { Transport }
import ./page/tunes_menu { NewButton, TunesMenu }

with Speaker = WebSpeaker {}

table panes_of(chosen: Layout) -> List<Pane> {
  :wide     => [Pane { label: "Text", size: 450, least: 400 }, Pane { label: "Music", least: 320 }]
  :stacked  => [Pane { label: "Text", size: 300, least: 100 }, Pane { label: "Music", least: 100 }]
  :sideways => [Pane { label: "Text", size: 270, least: 190 }, Pane { label: "Music", least: 280 }]
}

// This is empty until the divider is moved.
var pane_sizes: List<Int> = []

task forget_pane_sizes {
  restart on layout.current

  @pane_sizes = []
}

view Page() {
  <div class="app" on.keydown={keys.press(event)}>
    <header class="toolbar">
      <h1><Icon name={icons.music}/>"Melody to Staff"</h1>
      <NewButton/>
      <TunesMenu/>
      <ShareMenu/>
      <HelpButton/>
    </header>
    <main>
      <Panes
        sizes={edit @pane_sizes}
        panes={panes_of(layout.current)}
        is_stacked={layout.current is :stacked}
      >
        view pane(index) {
          if index == 0 { <TextPane/> } else { <MusicPane/> }
        }
      </Panes>
    </main>
    <toasts.ToastList/>
    <tooltips.Tooltips/>
  </div>
}

view TextPane() {
  <section class="text-pane">
    <Settings/>
    <Editor/>
    <Problems/>
    <Essentials/>
  </section>
}

view MusicPane() {
  <section class="music-pane">
    <div class="stand"><Sheet/></div>
    <footer><Transport/><Inspector/></footer>
  </section>
}
