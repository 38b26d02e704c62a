# Reviews

## 2027-01-09, at 8b03073

One small bug was found, and none in the game's rules, the verdicts or Mirror.

### What was tried

All of it was on the built site, in Chromium, with real key, mouse and touch events.

- **Against a separate model,** with its own link writer: the verdicts of 385 drawn drafts of every
  size, their mirror images and second mirrors, and the gates, locks and cord after 4,225 drawn steps,
  scrubs, cuts and Undos. The twelve chambers, mazes 13 to 36 and maze 999999 were each won by hints,
  copied, judged and given to Mirror. Nothing differed.
- **Input:** titles of 40 and 41 characters, emoji, control characters and an input method; odd
  addresses; keys while How to play is open; M held down on a draft that's too open; dragging back
  along a won cord; and Back while a maze is being built.
- **Saved work:** damaged and cut-off saves, storage that's full or blocked (the page warns), going
  offline, *Edit a copy* and Undo from two tabs, several tabs opened at once, and a shelf of 1,000.
- **Layout:** long titles in five sideways windows, and the top row at nine widths, 320 to 1000 px.

### Bugs

**1. Made mazes that are opened at the same time go missing from the shelf.**

- *Input:* make five mazes, such as a new draft of 5 with each of the five bells. Open their links in
  five tabs at once, as a browser's "Open all bookmarks" does. Then look at the workshop's shelf.
- *Right answer:* five entries. README.md says that the shelf "lists each made maze that you've
  opened".
- *What it did:* every tab showed its maze, but the shelf had only three or four of them in 7 of 10
  tries, even after a reload, and nothing warned of it. With six links it lost one or two in all 8
  tries, and with two links it lost one in 1 of 10. Tabs that were opened 0.1 s apart lost none.
  An earlier gold medal was never lost, and taking a step in a missing maze puts it on the shelf.

### For the owner to decide

1. **Mirror refuses a third of the chambers, and a quarter of the numbered mazes.** It refused copies
   of chambers 6, 7, 11 and 12, and of mazes 13, 17, 21, 25, 29 and 33, since they have wheels. It gives
   the reason and changes nothing. The ticket names no such exception. This is README.md's open question.
2. **M does nothing in a gate form that was opened by the keys.** Enter on a post puts the focus in
   the Color list, where M neither mirrors nor closes the form. The ticket says that Mirror closes the
   form, and makes an exception only for the title. README.md adds one for drop-down lists.
3. **A look at the workshop ends a chamber's Undo, but no other maze's.** In chamber 2, take four steps,
   press R, click *Workshop*, and go Back. *Undo* is disabled, so the cord is gone for good. In maze 13
   and in a made maze, Undo still brings it back. README.md doesn't say whether this is a "change of maze".
4. **A link written by hand can have line breaks in its title,** which the Title field can't give.
   `/?made=AQUCAygAAAAAAAAAAAAAAAAAAAAAAAAAAABhCgoKCgoKCgoKCgoKCgoKCgoKCgoKCgoKCgoKCgoKCgoKCgoKCgpi_7Wqig`
   has 38, and is accepted. At 568 by 320 the slider starts 939 px down, and at 360 by 740 the board
   starts 1,205 px down. After *Edit a copy* of such a maze, the field hides the breaks that the title keeps.
5. **A save that's cut short costs every chamber's medal and cord,** even the entries before the cut.
   That's as README.md says, and the text is kept in `cord-and-gates.unread`. A shelf that's cut short
   loses only the entry that was cut and any after it.

## 2027-01-09, at c2b6e39

A second review of the same code, which looked where the first didn't. Two small bugs were found.
Neither loses saved work or gives a wrong answer. The first review's findings weren't tried again.

### What was tried

All of it was on the built site, in Chromium, with real key, mouse and touch events.

- **Editing by hand:** 880 drawn edits, Undos and reloads, through the board and the gate form, in
  four windows. After each, the saved draft matched a separate model's. The largest draft, with 64
  gates and a title of 40 emoji, was played and copied, and its link shown when copying was denied.
- **Moving around:** 2,163 drawn actions in two tabs, among chambers, numbered and made mazes and the
  workshop, with Back, Forward, reloads and replays. No maze changed another's cord or medal. Also a
  frozen tab, a page that Back brought from the browser's cache, and full storage that was then freed.
- **Old saves:** 19 mazes that were played in the first version (dd00509) open with the same walls,
  gates, cords and medals.
- **Input:** double clicks on *Next maze* and double taps on *Play*, which land on *Hint* but cost no
  medal; keys with Ctrl, Alt and Shift, and on other layouts; two fingers; and turning the phone in a drag.
- **The browser:** 171 windows from 320 by 280 to 1366 by 1024, larger fonts, forced colors, a worker
  whose script is missing or stalls, and 40 drawn numbers on a processor slowed six times (3.1 s at worst).

### Bugs

**1. With a large font, the workshop's board can cover all of its controls.**

- *Input:* set the browser's default font size to 24 px (Chromium's "Very large", or the flag
  `--blink-settings=defaultFontSize=24`). Open `/?workshop` in a window of 1000 by 700, and scroll down.
- *Right answer:* the controls come into view, as they do at 960 by 700 with the same font, and at
  1000 by 700 with a font of 16 or 20 px.
- *What it did:* the board stayed put and filled the window, and the controls scrolled by underneath
  it. At no scroll position could *Walls*, *Gates*, *Entrance*, *Mirror*, *Show the way*, *Copy link*,
  *Play*, *Title*, *Bell* or *New* be seen or clicked. It was the same at 1000 by 900, and at 1280 by
  720 with a font of 32 px. At 1024 by 1024 with 24 px, picking a post scrolled its form's three lists
  under the board, and left only *Hang gate* and *Remove gate* in view.

**2. If one request stalls, no verdict comes and no made maze opens.**

- *Input:* open chamber 2. Then have the server leave the request for `assets/worker-jobs-….js`
  unanswered, as a phone with a poor signal might, and click *Workshop*. That script is first fetched then.
- *Right answer:* "One way through, in 2 steps." The workshop's ticket says that "a verdict takes three
  seconds at most", and the page does give it without that script when the request fails outright.
- *What it did:* it still said "Judging…" after more than a minute, so the draft couldn't be played or
  shared. Further edits didn't help, even once the server was answering new requests. A made maze's
  link still said "Building the maze…" after 10 s. Cutting the stalled connection brought the verdict.

### For the owner to decide

1. **In forced colors, as in Windows' contrast themes, the chambers' medals can't be seen.** A solved
   chamber looks just like an unsolved one. In the light theme that was tried, the *Sound* button is
   invisible while sound is on, and so is the cord on the slider. The board itself is fine.
2. **The game's keys need a Latin layout.** On a Russian one, the keys in the places of Z and `,` do
   nothing. The arrow keys and the buttons don't depend on the layout.
3. **A window that's just too high for the sideways layout doesn't fit the board.** At 568 by 451,
   640 by 480 and 672 by 600, the board is higher than the window. README.md's promise stops at 450 px.
4. **Typing a letter in the title and deleting it leaves an Undo that does nothing.** The next Undo
   takes back the change before it. Mirror, by contrast, adds no step when it changes nothing.
