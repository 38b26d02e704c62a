# The Cord Jams the Gates

This is a puzzle in a maze that rearranges at every bell. You walk to the center on a limited cord.
A gate that would close on the cord sticks, and so does every gate of its color, so an early detour
can hold a distant door open. Twelve chambers teach the game, and after them each number builds a
new maze. In the workshop you can make your own, and send it to a friend as a link.

It's a page of HTML and SVG, written in Stet. Stet's pages are experimental, and this one has only
been tried in Chromium.

## Start it, and win a maze

You need Stet, and Node 22.15 or later. In this folder, run:

    stet run --watch

Then open <http://127.0.0.1:8080/?maze=2>, which is the second chamber, and use the arrow keys.

1. Press right, right. The cord now lies where a gold gate would swing, and the page says, "The cord
   has jammed gold."
2. Press up, left. The page says, "The bell rings, and every gate sticks." So the other gold gate,
   which is near the center, stays open too.
3. Press up, up, left, down. The page says, "You've reached the center in 8 steps. The cord held 1
   gate open from afar."

*Next maze* takes you on. Each maze has an address that you can share, such as `/?maze=40`.

- **Walk** with the arrow keys, by dragging the ball, or by tapping a room in line with it.
- **Reel in** by going backward from the end of the cord.
- **Scrub** to an earlier step by dragging along the cord, with the slider, or with `,` and `.`.
  *Cut here* drops the steps after that one, as walking off does, and *Undo* brings them back.
- **Ask for a *Hint*** to see the last step that's still on the way, and where to go from there.

## Make a maze, and share it

Rooms are named by column and row, with A1 at the top left. Go on from the win above.

1. Click *Edit a copy*. The workshop opens, with that maze and its title as your draft.
2. Click *Entrance*, and then room D5. The verdict becomes "One way through, in 7 steps. The cord
   holds 1 gate open from afar."
3. Change the title to `Side door`, and click *Copy link*. You get this link, which holds the whole
   maze and its title:

       http://127.0.0.1:8080/?made=AQUDBAkkEpoNIAAAAAAAAQAAAAAAAAAAAB1TaWRlIGRvb3KAJ2W0

4. Open the link, or click *Play*. Right, up, left, up, up, left, down wins it.

To start from nothing, click *Workshop* at the top of any maze, and then *New*, for an empty draft of
5, 7 or 9 rooms a side. Choose *Walls*, *Gates* or *Entrance*, and pick a place on the board, or move
the cursor with the arrow keys and press Enter. *Play* and *Copy link* need a verdict of one way.

A friend needs a site that they can reach. `stet release` writes one to site/dist, for you to serve.

## What is proved

These rules hold for every maze and every walk. Their proofs say nothing about a call that panics, as
one would on a coordinate near 2^63.

1. Gates move only at a bell, which falls after exactly every so many steps.
2. At a bell, all the gates of a color move on once, unless one of them would close on the cord laid
   by then. Then they all stay still. The step that rings the bell counts as laid.
3. A gate starts where it's drawn, and each move is a quarter turn. A wheel always goes clockwise,
   and any other gate goes out its own way and then comes back.
4. No gate ever stands on the cord, and a color that's jammed stays as it is for the rest of the walk.
5. A step is taken exactly when it goes through a doorway that has no wall or shut gate, into a room
   that the walk hasn't been in, with cord to spare and the center not yet reached.
6. Shortening the cord leaves the earlier steps as they were, and the maze at a step depends only on
   the way taken to it. So shortening restores the maze exactly.
7. Scrubbing never changes the walk, and gives the walk as it would be if shortened to that step.
8. From the step on show, you can take any step that rule 5 allows, or go one back, and nothing else.
   Going back from the end shortens the cord by one. Any other move along the cord keeps all of it.
   Walking off keeps the steps up to the one on show, and adds the new one. A move that's refused
   changes nothing, and names something that really is in the way.
9. While you draw by dragging, the ball only heads toward the pointer, and only goes back if the
   pointer is on an earlier part of the cord. That it moves at all, and which way it picks, is only
   tested. So is whether a drag draws or scrubs.
10. Taking the same steps again in the same maze gives the same cord and gates at every step, which
    is how a saved cord is brought back. A list of steps that breaks a rule is followed up to the
    first step that's refused.
11. The game knows exactly whether a color is jammed, and since which step. The gate that it blames
    is one that would close on the cord. That it's the first one that the cord wedged is only tested.
12. In a numbered maze, no gate swings into a wall. For the twelve chambers, that's only tested.
13. The game plays a sound only after asking whether the browser allows it, and being told yes.
    Nothing checks that this answer is right.
14. In a draft, no gate swings into a wall, and no two share a doorway. A wall is refused exactly when
    a gate needs its doorway, and a gate exactly when it would share a doorway with another. Either
    way, the draft doesn't change.
15. A verdict of one way, of more than one or of none is true of all the walks that the draft's cord
    is long enough for, and the ways that it gives are the shortest. Three things are only tested:
    that this cord is 40 steps long, that any draft gets a verdict other than "Too open to judge",
    and the count of gates held from afar.
16. A made maze that the game accepts has exactly one way through, and that takes all of the cord.
    Accepting it changes nothing but the cord's length. That every maze of one way is accepted, and
    that the page plays no other, are only tested.
17. Mirroring is refused exactly when the draft has a wheel, and then the draft doesn't change.
    Otherwise the walls, the gates and the entrance go across, and the colors, the size, the bell and
    the title stay. Any walk in either draft can be taken in the other with left and right exchanged,
    and wins in both or in neither. Mirroring twice gives back the same draft. That "Too open to
    judge" and the count of gates held from afar are the same on both sides is only tested.

## What is only tested

The proofs don't cover links or saves. *Play*, *Copy link*, the shelf and every edit of the draft keep
the maze as a link's code, and nothing proves that the maze which comes back is the one that you
made, or that the same draft always has the same link. Nor does any proof cover how the page hands
your keys and clicks to the rules, or what it draws from their answers.

Several tests compare the game with model.tests, a plain version of the rules that calls none of the
game's code.

- **The screen** is compared with the model after each move of a random mix of steps, scrubs, cuts,
  Undos, hints and reloads. That covers the gates, locks, knots, cord, gauges, lanes and buttons. Four
  longer mixes in Chromium add drags and taps, and read back the angles of the gates themselves. Other
  mixes take turns in two tabs, or drag to and fro along the cord, which has to stay whole.
- **Each puzzle** has exactly one way through, which takes all of the cord, and from the second on it
  needs the links, as defined under Playing. No two gates share a doorway, and none swings into a
  wall. This is tested on every chamber, and on about 200 random numbers, each of which has to be
  built within 40 tries. Nothing proves that the builder always finds a maze.
- **Each number keeps its maze.** Six whole mazes are pinned in published.tests, with at least one
  from each recipe, and the page has to open them by their links. A fingerprint covers the chambers,
  mazes 13 to 212, the last twenty, and two at the limit of the builder's search. A change that
  altered only a rare maze could get past these.
- **The judge** has to give a verdict on every chamber, and on every maze that's one change away from
  one. The hardest takes about 25,500 steps. It also judges random numbered mazes, and its verdicts
  on random drafts are compared with the model's. Its limit is pinned, as are its steps on chamber 12.
- **Links** have to bring random drafts back. Three links that a separate program wrote are pinned, as
  is each kind of gate. One link has to be refused at every shorter length, and with every change of
  one character.
- **Mirror** is tested by comparing a random draft's picture with its mirror image's, and their
  verdicts at 41 limits. The model solves each mirrored chamber. The button, the key, the form, Undo,
  the refusal and two tabs are tested on the page.
- **The workshop** is edited by mouse, touch and keys. Its tests cover Undo, two tabs, full storage, a
  damaged draft, and that an earlier draft's verdict isn't shown.
- **Saves** are tested with random mixes of whole and damaged entries. The whole ones have to outlast a
  move and a reload, and show in a second tab.
- **The shelf** is tested with full storage, and with damage to an entry or to any one character of an
  earlier version's shelf. Random sets of mazes are opened by tabs that hear nothing of each other, and
  five links are opened at once in real tabs, ten times over.
- **A poor signal** is tested with a real worker, whose requests for its script are answered, cut,
  delayed or left open. The answer has to come in time, but the drafts are easy ones.
- **The layouts** are measured in Chromium, on both sides of their limits. Every chamber and six
  numbered mazes are measured in windows 568 to 932 px wide and 320 to 430 px high, both at the four
  extremes and at random. The board has to stay in view at 70% of the window's height or more, the
  gauges and the slider have to show without scrolling, the rest has to be within reach, and nothing may
  overlap. The workshop is measured in five windows, upright and sideways, a maze of 20 bells in
  three, and the top row in nine, from 673 to 1280 px wide.
- **The board's size** is measured for two chambers, a made maze and the workshop, each in 80 windows
  that are wider than they're high. Most of those are random, and they have a desktop's scroll bars.
- **Large fonts** are tested in six sizes from 16 to 32 px, on six screens, each in 27 windows from
  320 px either way, most of them random. Every control has to scroll into view with nothing on top of
  it, and nothing may overlap or run over its width.
- **Forced colors** are tested in pictures of Chromium's light and dark themes. Each kind of word, icon
  and bar beside the board has to stand out, and each state of a medal or a button has to look
  different.
- **Other tests** compare the solver with trying every walk, and cover what the page says, the pointer,
  the keys, the medals, saving from two tabs, and the two examples above. They see which sound is
  asked for, but not how it sounds.

Two rules are checked on every call. A link is read only if writing its draft out again gives the
very same code, checksum and all. The builder accepts a maze only if its solver finds just one way
through, and it estimates that this way holds a gate open from afar. That estimate can misjudge a
wheel, but it has to stay, since each number must keep its maze.

These things were checked by hand, and no test repeats them.

- Every numbered maze is built within 35 tries, and by the model it has one way through, which needs
  the links. The judge finds one way through a copy of each, in 17,000 steps at most.
- In Chromium on a server, the slowest links that are known take about 0.3 s to load and refuse. With
  no script for the worker, one that's too open takes 1.2 s. No test times a hard verdict.
- The color of the slider's thumb and the board's shadow were only looked at.

Nobody has tried a real phone, or a real Windows theme.

## The finer rules

### Playing

The brief left some things open, and these are the choices made. The cord can't enter a room twice,
so that each room on it is one moment to scrub to. It's exactly as long as the answer. Only cord in
the doorway that a gate is about to shut jams it, and a gate swings over any that merely lies nearby.

While you're looking back, dragging the ball scrubs too, until you take it off the cord or straight
into a room next door that the cord reached later.

A win says how many gates the cord held open from afar. Those are the gates that would have been in
the way if none were linked. A maze *needs the links* when its one way through would be shut without
them. Some other way may then open, and that's fine.

A maze's medal is gold if you first solved it without a hint. A won maze keeps *Undo*, *Cut here* and
*Start over*, which never change a medal, and has *Replay*, *Edit a copy* and *Next maze* in place of
*Hint*. A made maze plays like any other, but has no *Next maze*.

### The workshop

- **The draft** is the only one that you have, so *New* and *Edit a copy* replace it.
- **A post** is named by the room above it and to its left. Picking one opens a form for its gate,
  which is only a sketch until you hang it. Hanging a gate takes down the walls in its doorways, and
  removing it doesn't put them back.
- **A refusal** of a wall, a gate or *Mirror*, under rules 14 and 17, gives its reason.
- **Mirror**, or M, flips the draft from left to right as rule 17 says, whether or not it's playable.
  Each gate then swings the other way round, and the verdict stays. It closes the gate form, unless
  it's refused. In the title or a drop-down list, M is just a letter.
- **The title** has up to 40 characters, counted as Unicode code points, so a few emoji count as
  several. Typing or pasting that would go past 40 is refused. One that's only spaces is blank.
- **Undo** takes back each change, including *New* and *Edit a copy*. A burst of typing is one change.
  So is *Mirror*, or none if the draft is its own mirror image.
- **The verdict** counts the shortest ways of up to 40 steps: one, more than one, or none. It's "Too
  open to judge" if the search would have to try more than **100,000 steps** in all, whether it tries
  left or right first. *Show the way* draws one way or two, stays on as you edit, and isn't a hint.
- **The judging** runs in a worker, so editing needn't wait. If the worker's script fails, or hasn't
  come within a second, the page does the judging itself. So a verdict, or a link's maze or refusal,
  comes within three seconds, and a script that comes later changes nothing on show.
- **A link** is `/?made=` and a code, 342 characters at most. One that's damaged, or whose verdict
  isn't one way, is refused and saves nothing.
- **The shelf** lists each made maze that you've opened, last opened first, with the title that it was
  last opened under, and its medal. Each is there once, however many tabs opened together, unless
  storage is full, blocked or damaged. Those opened at the same moment come in any order among
  themselves.

### What the browser remembers

The browser keeps each maze's cord, your medals and the draft, and all of its tabs share them. *Undo*
doesn't outlast a reload, or a change that another tab makes to the same cord or to the draft. In a
maze, it doesn't outlast a change of maze either.

A made maze's cord and medal are kept in its entry on the shelf. They're shared by every title of the
same maze, and never with a chamber or a numbered maze. Each entry is saved under a key of its own.
While one can't be saved, the page says so, and tries again at each change to the shelf. A shelf that
an earlier version saved under one key is left as it is, and counts for each maze that has no readable
entry of its own.

Damage to one maze's entry, or to the draft, costs nothing else. The maze counts as never opened, the
draft counts as a new one of 5, and every other maze keeps its cord, its medal and whether it had a
hint.

The chambers and the numbered mazes share one save, which drops a damaged entry when it's next
written. If a maze has two entries there, the last that can be read counts. If that save isn't JSON,
or its `visits` isn't an object, it can't be read at all. The game then opens afresh, and copies the
text to `cord-and-gates.unread` when it next saves.

### Windows, fonts and colors

At the usual font of 16 px, in any window that's wider than it's high, from 568 by 320 up, the game
and the workshop open with the whole board in view, at least 300 px across.

From 500 px wide, such a window gets the *sideways* layout if it's at most 672 px wide, under 400 px
high, or within 960 by 450. The first two of those limits grow with the font. There the whole board
stays in view, and the rest scrolls in a column beside it. That begins with the gauges and the slider,
and ends with the lesson and the list of mazes.

With a default font of 16 to 32 px, every control can be scrolled into view and clicked. The board
stays put only where the controls are beside it, and scrolls with them where they're below it.

In forced colors, light or dark, an unsolved maze has a thin ring, one solved with hints a thick ring,
and a gold one a full disc, on the shelf too. The maze that's open has a second ring. The chosen tool
is highlighted, as are *Sound* and *Show the way* while they're on, and the slider shows the cord.

### Limits

- A look at the workshop ends a chamber's *Undo*, but no other maze's.
- The letter keys need a Latin layout.
- A link written by hand can have line breaks in its title, which push the board or the slider down,
  out of the first screen.
- Typing in the title and deleting it again leaves an *Undo* that does nothing.

## The code

    stet test --scripts   # the scripts, and some of the tests, need Chromium
    stet prove

The program is in site/src. The scripts in site/test drive the built site, for what a page test can't
arrange.

| Part | Files |
|-|-|
| The rules | grid, maze, bell, walk, play |
| Mazes | plan reads a drawing, chambers has twelve, builder makes more, and levels numbers them |
| What follows from a walk | solver, jams, words, shapes |
| Made mazes | draft, mirror, judge, made, link, draft_words, and the longer proofs in lemmas/ |
| What the browser remembers | visit, progress, shelf, shelf_entry, old_shelf |
| State and input | address, game, pointer, keyboard, cues, speaker, background |
| The workshop's state and input | workshop, tools, copier |
| Views | app, board, masonry, gates, cord, timeline, panel, picker, help |
| The workshop's views | workshop_screen, bench, gate_form |

A view's styles are in the sheet of the same name. In site/, style.css has the colors, frame.css has
what the screens share, and layouts.css has each layout's condition and all of its rules.

A change to the builder, its recipes, the solver or `jams.first_wedge` can change the numbered mazes,
and so break links to them and the cords that were saved in them. Links to made mazes depend on the
form in link.stet, and on the judge never taking more steps for a maze of one way than it does now.

Of Stet's parts, it uses the look, icons, extra/undo, and the widgets dialog, shortcuts, toasts and
tooltips. It leaves extra/zoomable, since that takes the drags and arrow keys that draw the cord. It
leaves tabs, since the workshop's tools share one board, which needs the arrow keys, and
extra/data_table, since the shelf is a list of links in a fixed order. The timeline has one thumb, so
it's the browser's own slider.
