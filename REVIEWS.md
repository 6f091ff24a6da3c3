# Reviews

## 2027-01-08, at 4bb18a5

I drove the built site in headless Chromium, on four cores, and found two bugs.

### Bugs

**1. Playback of a long, quick tune falls silent after a few seconds, and gives no warning.**

- Input: in a new tune, paste this line 250 times, set the tempo to 220, and press Play. That's 250 bars and 16,750 characters, so it's within both limits.

      C/4 D/4 E/4 F/4 G/4 A/4 B/4 C'/4 D'/4 C'/4 B/4 A/4 G/4 F/4 E/4 D/4

- Right answer: every note sounds on time, for four and a half minutes, as it does when there are just 8 of those lines. SPEC.md asks for playback that follows along, and README.md withholds it only from a tune that's over the limit.
- What it did: the speaker's output stopped after about 4 seconds, and hadn't come back when I stopped recording at 30. The button still said Stop, and the highlight went on moving, but late. At 30 seconds it was on note 314 in one run and 355 in another, where 440 was due.
- It takes far less on a slower device. The last three rows are at a phone's size, with Chromium's CPU throttle at 4×. I had no real phone.

| Lines | Length | Tempo | CPU | Sound, in 30 seconds |
|-|-|-|-|-|
| 250 | `/4` | 220 | full | stops at 4 s |
| 128 | `/8` | 120 | full | stops at 6 s |
| 16 | `/4` | 140 | 4× slower | plays to the end |
| 32 | `/4` | 140 | 4× slower | stops at 7 s |
| 64 | `/4` | 100 | 4× slower | breaks up, and stops at 19 s |

**2. A note's description says that a courtesy sign is needed.** This one is small.

- Input: `F#5 F` in C major and 4/4, with no pickup and "Courtesy signs" ticked. Click the last note.
- Right answer: its natural is called a reminder, as that of `F#4 F4` is. README.md says that "the natural in `F#5 F` is a reminder", and Help says that the box takes away only reminders.
- What it did: it said "It needs a natural because of an earlier note in the bar." Unticking then removes the sign that the pupil was told is needed. The sharp of `F5 F#` in G major is the same. The first question below bears on this.

### For the owner to decide

I saw each of these. All but the last follow README.md.

- **Should `F#5 F` keep its natural when the box is unticked?** It now has a tied F sharp and then a bare F in one bar, which a pupil could well play as sharp. The ticket goes by "earlier signs", but SPEC.md promises a sign where "earlier notes in that bar" would imply the wrong pitch.
- **Should a mistyped line of notes get a warning when it's taken for a verse?** Under `C D E F` and its lyrics, `C'# D'# E`, `C2# D2#` and `G A H I` are each printed as a second verse, with no message. Transposing then moves the rest, and leaves that line in the old key. The other way round, the lyrics `a a a a` silently become four more notes.
- **Should one damaged tune hide all the others?** With one bad clef in storage, neither of two saved tunes was listed. Their text is kept, but the page can't restore it, and the warning is gone after the next save and a reload.
- **Should transposing be undoable?** In C sharp major, up and then down turns `C D E F` into `Dbb Ebb Fb Gbb`. That's saved at once, and README.md says that Ctrl+Z doesn't reach past a transposition.

### What else I tried, and found right

- About 1,200 generated tunes in every key, meter and clef, with pickups, repeats and endings, ticked and unticked. I read their heights, lengths, bar lines and signs from the page, and compared them with a model of README.md's rules. Triplets, slurs and lyrics I checked by eye, in a few tunes.
- 1,500 jumbles of notes, symbols and lyrics, some of them transposed. None caused a panic.
- Two tabs, deleting and undoing twice, full storage, a killed browser, and a songbook that's damaged twice.
- Links that are cut short or out of range, markup and control characters in the SVG file, and printing from a phone's width.
- 500 and 501 bars, 4,000 notes, 500 repeats, 2,000 verses and a paste of 400,000 characters. None took over 2 seconds to draw.

## 2027-01-08, at ddc5ad9

A second look, at what the review above left out. I drove the built site in headless Chromium, and found two more bugs. Neither loses work or prints a wrong note. The code hasn't changed since that review, so its bugs are still open.

### Bugs

**1. A phone that's held sideways shows no music.**

- Input: open the page for the first time in a window of 667 × 375, with touch, and press Play.
- Right answer: a line of the music can be read, with the sounding note lit, as it can at 375 × 667 or 844 × 390. SPEC.md has playback follow along in both panes.
- What it did: the settings and two lines of text took most of the window. The music got a strip 40 pixels high, with the Stop button and the tempo slider drawn on top of it. That showed the tips of the stems, and no heads or lyrics. Dragging the divider to the top brought back one line of music, but pushed the text out of view.
- The sounding note was also out of sight at 740 × 360, 780 × 360, 799 × 400 and 667 × 500, and without touch at 683 × 384, which is a small laptop zoomed to 200%. It was in sight at 800 × 360. These are emulated sizes, since I had no real phone.

**2. The warning for a `|` inside the pickup gives a wrong count.** This one is small.

- Input: `C/ | D E F G |` in 4/4, with a pickup of 1 quarter.
- Right answer: the warning says that the bar line falls half a quarter into the pickup, or that the pickup is that much short. Only an eighth comes before it, and a note's description calls that bar "Pickup".
- What it did: it said "This bar line falls 3½ quarters into bar 0. Check the lengths before it, the time and the pickup." With a pickup of 2 quarters, `C | D E F G |` gets "3 quarters into bar 0".

### For the owner to decide

I saw each of these.

- **Should printing or downloading warn of a marked mistake?** `C D H F G A B C'` is printed and downloaded as seven notes, with every later bar line a note late. Only the text pane has the message, so the pupils' copy looks finished. Transposing is refused for the same mistake.
- **Should a `|` at the very end be accepted?** In 3/4 with a pickup of 1 quarter, `D | G2 B | G2 |` is rightly written, as its last bar completes the pickup. The page draws its final bar line there, but marks the last `|` and says to check the lengths.
- **Should a deleted tune be kept for longer?** "Delete this tune" doesn't ask first, and its Undo is gone after about 10 seconds. README.md and Help don't mention that.

### What else I tried, and found right

- 800 generated tunes with triplets and up to three verses, in Latin, Greek, Cyrillic and Hebrew letters, at a desktop's width and a phone's. Each syllable was on its note, and overlapped no other syllable, hyphen or extension line. The number of slurs matched README.md's rules. In 100 of them, I checked that a click on each head would land on its own note.
- 2,400 transpositions of those tunes. Each moved the key and every note by a semitone, and kept the lengths and the lyrics.
- Playback in a hidden tab, across a rest of 38 seconds, while printing, and while opening another tune. In the hidden tab, every note reached the speaker ahead of its time.
- Six links opened at once, going Back to a tab after another had edited its tune, a frozen tab, blocked storage, and a songbook of 300 tunes.
- Undo and redo after New, after a transposition and after resizing the window. Ctrl+Enter with the focus on a button or on nothing.
- Printing three pages in dark mode, and with Help or a menu open. Slashes and colons in the SVG file's name.
- Typing through an input method, right-to-left lyrics, tabs, unusual spaces, half an emoji, and high-contrast colors.
