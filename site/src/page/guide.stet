// Says how to type a tune: briefly under the editor, and in full in a dialog.
import icons { Icon }
import widgets/dialog
import widgets/shortcuts
import ./keys

data Hint { key typed: Text, meaning: Text }

const essentials = [
  Hint { typed: "C C2 C4", meaning: "1, 2, 4 quarters" },
  Hint { typed: "F# Bb", meaning: "sharp, flat" },
  Hint { typed: "C/ C/4", meaning: "eighth, sixteenth" },
  Hint { typed: "C' C,", meaning: "octave up, down" },
  Hint { typed: "C. R", meaning: "dotted, rest" },
  Hint { typed: "a-men _", meaning: "split, hold" },
  Hint { typed: "|: :|", meaning: "repeat" },
  Hint { typed: "[1 [2", meaning: "1st, 2nd ending" },
]

const pitches = [
  Hint {
    typed: "C D E F G A B",
    meaning: "The octave from middle C, or the one below it in the bass clef",
  },
  Hint {
    typed: "F# Bb",
    meaning: "Sharp and flat. Type them even if they’re in the key, since a plain F is F natural",
  },
  Hint { typed: "C' G,", meaning: "An octave higher, and an octave lower" },
  Hint { typed: "R", meaning: "A rest" },
]

const lengths = [
  Hint {
    typed: "C C2 C5",
    meaning: "One, two and five quarter notes long. Ties are added for you",
  },
  Hint {
    typed: "C/ C/4 C3/2",
    meaning: "An eighth, a sixteenth, or another fraction of a quarter",
  },
  Hint { typed: "C. C2.", meaning: "Dotted, so half as long again" },
  Hint { typed: "C/3 D/3 E/3", meaning: "A triplet" },
  Hint { typed: "F#'2", meaning: "The sign comes first, then the octave, then the length" },
  Hint { typed: "|", meaning: "Never needed, but warns you if it doesn’t fall on a bar line" },
]

const repeats = [
  Hint {
    typed: "|: C4 D4 :|",
    meaning: "Played twice. It has to last whole bars, though it may start inside one",
  },
  Hint {
    typed: "C4 D4 :|",
    meaning: "The tune’s first repeat needs no |: to go back to the beginning",
  },
  Hint {
    typed: ":|:",
    meaning: "Closes one repeat and opens the next. One can’t be inside another",
  },
  Hint {
    typed: "|: C4 [1 D4 :| [2 E4",
    meaning: "First and second endings, played C D C E. The first has to last whole bars too",
  },
  Hint {
    typed: "D |: G2 B [1 A2 D :| [2 G3",
    meaning: "Endings with a pickup, here in 3/4. Open the repeat after the pickup, and type the pickup again to finish the first ending",
  },
]

const lyrics = [
  Hint {
    typed: "twin-kle",
    meaning: "A syllable for each note. Each further line is another verse",
  },
  Hint { typed: "_", meaning: "Holds the last syllable through this note" },
  Hint { typed: "*", meaning: "Leaves this note without a syllable" },
  Hint { typed: "of~the", meaning: "Puts two words under one note" },
  Hint {
    typed: "[2",
    meaning: "Skips this verse to the second ending. In a repeat, odd verses are sung the first time, and even ones the second",
  },
  Hint { typed: "words: A B C", meaning: "Lyrics that would be mistaken for notes" },
]

pub view Essentials() {
  <div class="essentials">
    <Hints hints={essentials}/>
    <p>"Type a sharp or flat even when the key has it."</p>
  </div>
}

pub view HelpButton() {
  var is_open = false

  <button class="ghost" aria-label="Help" on.click={@is_open = true}>
    <Icon name={icons.circle_question_mark}/><span class="wide-only">"Help"</span>
  </button>
  if @is_open {
    <dialog.Dialog class="help" aria-label="How to type a tune" on.close={@is_open = false}>
      <header>
        <h2>"How to type a tune"</h2>
        <button class="ghost icon" aria-label="Close" on.click={@is_open = false}>
          <Icon name={icons.x}/>
        </button>
      </header>
      <h3>"Notes, with a space after each"</h3>
      <Hints hints={pitches}/>
      <h3>"Lengths"</h3>
      <Hints hints={lengths}/>
      <h3>"Repeats"</h3>
      <div class="long-examples"><Hints hints={repeats}/></div>
      <h3>"Lyrics, on the line beneath their notes"</h3>
      <Hints hints={lyrics}/>
      <h3>"Courtesy signs"</h3>
      <p>
        "A courtesy sign is a sharp, flat or natural that’s only a reminder, since the key "
        "signature and the bar’s earlier notes leave no doubt of the pitch. The natural in F#4 F4 "
        "is one, as the bar line has cancelled the sharp. Untick “Courtesy signs” to leave them "
        "out of this tune, on the page, in print and in its SVG file. It sounds the same either "
        "way. The natural in F#5 F is needed, and stays, as the F sharp is tied into its bar."
      </p>
      <h3>"Shortcuts"</h3>
      <shortcuts.Sheet commands={keys.commands}/>
    </dialog.Dialog>
  }
}

view Hints(hints: [Hint]) {
  <dl>
    for hint in hints {
      <dt>{hint.typed}</dt>
      <dd>{hint.meaning}</dd>
    }
  </dl>
}
