# The Cord Jams the Gates

A puzzle in a maze that rearranges at every bell. Walk to the center on a limited cord. A gate that
would close on the cord sticks, and so does every gate of its color, so an early detour can hold a
distant door open. Twelve chambers teach the game, and after them each number builds a new maze, at
an address that you can share, such as `/?maze=40`. In the workshop you can make your own.

It's a page of HTML and SVG, written in Stet. Stet's pages are experimental, and this one has only
been tried in Chromium.

    stet run --watch    # serves it at http://127.0.0.1:8080, with Node 22.15 or later
    stet test --scripts # the scripts in site/test, and some of the tests, need Chromium
    stet prove
    stet release        # writes the site to site/dist

## How to play

- **Walk** by dragging the ball, tapping a room in line with it, or with the arrow keys.
- **Reel in** by going backward from the end of the cord.
- **Scrub** by dragging along the cord, with the slider, or with `,` and `.`. That loses nothing.
  *Cut here*, or walking off from an earlier step, drops the rest, and *Undo* brings it back. While
  you're looking back, dragging the ball scrubs too, until you take it off the cord or straight into
  a room next door that the cord reached later.
- **Hint** shows the last step that's still on the way, and points on from there. A chamber's medal
  is gold if you first solved it without a hint.

A win says how many gates the cord held open from afar. Those are the gates that would have been in
the way if none were linked. A won maze keeps *Undo*, *Cut here* and *Start over*, which never
change a medal, and has *Replay*, *Edit a copy* and *Next maze* in place of *Hint*.

The browser keeps each maze's cord and your medals. Two tabs that have the same maze open share its
cord. *Undo* doesn't outlast a reload, a change of maze, or a change to the cord in another tab.

A maze whose saved entry can't be read counts as never played, and the entry is dropped at the next
save. Every other maze keeps its cord, its medal and whether it had a hint. If a maze has two
entries, the last that can be read counts. A save that isn't JSON, or whose `visits` isn't an
object, can't be read at all. The game then opens afresh, and copies that text to
`cord-and-gates.unread` when it next saves.

At the usual font of 16 px, in any window that's wider than it's high, from 568 by 320 up, the page
opens with the whole board in view, at least 300 px across. That goes for the workshop too.

On a phone held sideways, the whole board stays in view, and the rest scrolls in a column beside it.
That begins with the gauges and the slider, and ends with the lesson and the list of mazes. From
500 px wide, a window that's wider than it's high is laid out this way if it's at most 672 px wide,
under 400 px high, or within 960 by 450. The first two of those limits grow with the font.

With a default font of 16 to 32 px, every control can be scrolled into view and clicked. The board
stays put only where the controls are beside it, and scrolls with them where they're below it.

In forced colors, light or dark, an unsolved maze has a thin ring, one solved with hints a thick ring,
and a gold one a full disc, on the shelf too. The maze that's open has a second ring. The chosen tool
is highlighted, as are *Sound* and *Show the way* while they're on, and the slider shows the cord.

## The workshop

*Workshop*, at the top of every maze, shows your one draft, which outlasts a reload. *New* starts an
empty one of 5, 7 or 9 rooms a side, and a won maze's *Edit a copy* replaces it with that maze and
its title. Rooms are named by column and row, and a post by the room above it and to its left.

- **Edit** by choosing *Walls*, *Gates* or *Entrance*, and picking a place on the board. Or move the
  cursor with the arrow keys, and press Enter. A post opens a form for its gate, which is only a
  sketch until you hang it. Hanging a gate takes down the walls in its doorways, and removing it
  doesn't put them back. A wall in a gate's doorway, or two gates that share a doorway, is refused
  with the reason, and changes nothing.
- **Mirror**, or M, flips the draft from left to right, whether or not it's playable. The walls, the
  gates and the entrance go across, and each gate keeps its color and swings the other way round. The
  size, the bell, the title and the verdict stay, and mirroring twice gives back the same draft. It's
  one change, or none if the draft is its own mirror image, and either way it closes the gate form. A
  wheel never goes counterclockwise, so a draft with one is refused with the reason, and nothing
  changes, not even the form. In the title or a drop-down list, M is just a letter.
- **The title** has up to 40 characters, counted as Unicode code points, so a few emoji count as
  several. Typing or pasting that would go past 40 is refused. One that's only spaces is blank.
- **Undo** takes back each change, including *New* and *Edit a copy*, until a reload. A burst of
  typing is one change. Two tabs share the draft, and a change in one ends the other's *Undo*.
- **The verdict** counts the shortest ways of up to 40 steps: one, more than one, or none. It's "Too
  open to judge" if the search would have to try more than **100,000 steps** in all, whether it tries
  left or right first. It runs in a worker, so editing needn't wait. If the worker's script fails, or
  hasn't come within a second, the page does the judging itself. So a verdict, or a link's maze or
  refusal, comes within three seconds, and a script that comes later changes nothing on show.
  *Show the way* draws one way or two, stays on as you edit, and isn't a hint.
- **Play** and **Copy link** need a verdict of one way, and the cord is as long as that way. The link
  is `/?made=` and a code that holds the whole maze and its title, 342 characters at most. One that's
  damaged, or whose verdict isn't one way, is refused and saves nothing.
- **The shelf** lists each made maze that you've opened, last opened first, with the title that it
  was last opened under, and its medal. Each is there once, however many tabs opened together, unless
  storage is full, blocked or damaged. Those opened at the same moment come in any order among
  themselves. While an entry can't be saved, the page says so, and tries again at each change to the shelf.

A made maze plays like any other, but has no *Next maze*. Its cord and medal are shared by every
title of the same maze, and never with a chamber or a numbered maze. They're kept in its entry on the
shelf. A damaged entry counts as never opened, and a damaged draft as a new one of 5. Neither costs
anything else. Each entry is saved under a key of its own. A shelf that an earlier version saved under
one key is left as it is, and counts for each maze that has no readable entry of its own.

## The rules

### Proved

These hold for every maze and every walk.

1. Gates move only at a bell, which falls after exactly every so many steps.
2. At a bell, all the gates of a color move on once, unless one of them would close on the cord laid
   by then. Then they all stay still. The step that rings the bell counts as laid.
3. A gate starts where it's drawn, and each move is a quarter turn. A wheel always goes clockwise,
   and any other gate goes out its own way and then comes back.
4. No gate ever stands on the cord, and a color that's jammed stays as it is for the rest of the walk.
5. A step is taken exactly when it goes through a doorway that has no wall or shut gate, into a room
   that the walk hasn't been in, with cord to spare and the center not yet reached.
6. Shortening the cord leaves the earlier steps as they were, and the maze at a step depends only on
   the way taken to it. So shortening restores the maze exactly.
7. Scrubbing never changes the walk, and gives the walk as it would be if shortened to that step.
8. From the step on show, you can take any step that rule 5 allows, or go one back, and nothing else.
   Going back from the end shortens the cord by one. Any other move along the cord keeps all of it.
   Walking off keeps the steps up to the one on show, and adds the new one. A move that's refused
   changes nothing, and names something that really is in the way.
9. While you draw by dragging, the ball only heads toward the pointer, and only goes back if the
   pointer is on an earlier part of the cord. That it moves at all, and which way it picks, is only
   tested. So is whether a drag draws or scrubs.
10. Taking the same steps again in the same maze gives the same cord and gates at every step, which
    is how a saved cord is brought back. A list of steps that breaks a rule is followed up to the
    first step that's refused.
11. The game knows exactly whether a color is jammed, and since which step. The gate that it blames
    is one that would close on the cord. That it's the first one that the cord wedged is only tested.
12. In a numbered maze, no gate swings into a wall. For the twelve chambers, that's only tested.
13. The game plays a sound only after asking whether the browser allows it, and being told yes.
    Nothing checks that this answer is right.
14. In a draft, no gate swings into a wall, and no two share a doorway. A wall is refused exactly when
    a gate needs its doorway, and a gate exactly when it would share a doorway with another. Either
    way, the draft doesn't change.
15. A verdict of one way, of more than one or of none is true of all the walks that the draft's cord
    is long enough for, and the ways that it gives are the shortest. Three things are only tested:
    that this cord is 40 steps long, that any draft gets a verdict other than "Too open to judge",
    and the count of gates held from afar.
16. A made maze that the game accepts has exactly one way through, and that takes all of the cord.
    Accepting it changes nothing but the cord's length. That every maze of one way is accepted, and
    that the page plays no other, are only tested.
17. Mirroring is refused exactly when the draft has a wheel, and then the draft doesn't change.
    Otherwise the walls, the gates and the entrance go across, and the colors, the size, the bell and
    the title stay. Any walk in either draft can be taken in the other with left and right exchanged,
    and wins in both or in neither. Mirroring twice gives back the same draft. That "Too open to
    judge" and the count of gates held from afar are the same on both sides is only tested.

The proofs stop there. **Links and saves are only tested.** *Play*, *Copy link*, the shelf and every
edit of the draft keep the maze as a link's code, and nothing proves that the maze which comes back
is the one that you made, or that the same draft always has the same link. Nor does any proof cover
how the page hands your keys and clicks to these rules, or what it draws from their answers. They say
nothing about a call that panics, as one would on a coordinate near 2^63.

### Only tested

Several tests compare the game with model.tests, a plain version of the rules that calls none of the
game's code.

- **The screen.** After each move of a drawn mix of steps, scrubs, cuts, Undos, hints and reloads,
  the gates, locks, knots, cord, gauges, lanes and buttons are compared with the model. Four longer
  mixes in Chromium add drags and taps, and read back the angles of the gates themselves. Other mixes
  take turns in two tabs, or drag to and fro along the cord, which has to stay whole.
- **The layout.** Every chamber and six numbered mazes are measured in Chromium, in windows 568 to
  932 px wide and 320 to 430 px high: the four extremes, and others that are drawn. The board stays
  in view at 70% of the window's height or more, the gauges and the slider need no scrolling, the
  rest can be reached, and nothing overlaps. The workshop is measured in five windows, upright and
  sideways, a maze of 20 bells in three, and the top row in nine, from 673 to 1280 px wide. No real
  phone has been tried. The thumb's color and the board's shadow were only looked at.
- **The board's size.** Two chambers, a made maze and the workshop are each measured in 80 windows
  that are wider than they're high, most of them drawn, with a desktop's scroll bars.
- **Large fonts.** In six fonts from 16 to 32 px, six screens are each measured in 27 windows, most of
  them drawn, from 320 px either way. Every control has to scroll into view with nothing on top of it,
  and nothing may overlap or run over its width.
- **Forced colors.** In pictures of Chromium's light and dark themes, each kind of word, icon and bar
  beside the board has to stand out, and each state of a medal or a button to differ from its others.
  No real Windows theme has been tried.
- **The puzzles.** Each maze has exactly one way through, which takes all of the cord. From the
  second on, it needs the links, as defined under Choices. No two gates share a doorway,
  and none swings into a wall. This is checked on every chamber, and on about 200 drawn numbers,
  each of which has to be built within 40 tries. Nothing proves that the builder always finds a maze.
- **Each number keeps its maze.** Six whole mazes are pinned in published.tests, with at least one
  from each recipe, and the page has to open them by their links. A fingerprint covers the chambers,
  mazes 13 to 212, the last twenty, and two at the limit of the builder's search. A change that
  altered only a rare maze could get past these.
- **Damaged saves.** Drawn saves mix whole entries with damaged ones. The whole ones have to outlast
  a move and a reload, and show in a second tab.
- **The judge's limit.** No chamber is too open, nor any maze that's one change away from one, and
  the tests try them all. The hardest takes about 25,500 steps. They also judge drawn numbered mazes,
  and compare the verdicts of drawn drafts with the model. Outside the tests, a copy of every
  numbered maze was judged once. Each had one way, and none took over 17,000 steps. No test times a
  hard verdict. By hand, in Chromium on a server, the slowest link that was found took 0.3 s to load and
  refuse. Since then, a search that runs out of steps also tries left first, which at most doubles
  its work. Two links that are too open were timed again, and took under 0.3 s.
- **Links.** Drawn drafts come back from their links. Three links that a separate program wrote are
  pinned, as are each kind of gate, the judge's limit and the steps that it takes on chamber 12. One
  link is refused at every shorter length, and with every change of one character.
- **Mirror.** A drawn draft's picture is compared with its mirror image's, and so are their verdicts,
  at 41 limits. The model solves each mirrored chamber. The button, the key, the form, Undo, the
  refusal and two tabs are tested on the page.
- **The workshop and the shelf:** editing by mouse, touch and keys, Undo, that an earlier draft's
  verdict isn't shown, two tabs, full storage, and damage to the draft, to an entry, or to any one
  character of an earlier version's shelf. Drawn sets of mazes are opened by tabs that hear nothing
  of each other, and five links are opened at once in real tabs, ten times over.
- **A poor signal.** With a real worker, requests for its script are answered, cut, delayed or left
  open, and each verdict, maze or refusal has to come within three seconds. Those drafts are easy
  ones. By hand, with no script, a link that's too open was refused in 1.2 s.
- **The rest:** the solver, against trying every walk, what the page says, the pointer and the keys,
  medals, and saving, also from two tabs. The tests see which sound is asked for, but not how it sounds.

### Checked as it runs

The builder accepts a maze only once its solver has found just one way through, and it estimates
that the way holds a gate open from afar. That estimate can misjudge a wheel. So every numbered
maze was judged once by the model, outside the tests. All were built within 35 tries, with one way
through that a gate would shut if the gates weren't linked. The builder keeps its inexact estimate,
since each number must keep its maze.

A link is read only if writing its draft out again gives the very same code, checksum and all.

### Choices

The brief left some things open, and these are the choices made. The cord can't enter a room twice,
so each room on it is one moment to scrub to. It's exactly as long as the answer. Only cord in the
doorway that a gate is about to shut jams it, and a gate swings over any that merely lies nearby.

A maze *needs the links* when its one way through would be shut without them. Some other way may
then open, and that's fine.

## The code

It's all in site/src. The scripts in site/test drive the built site, for what a page test can't arrange.

| Part | Files |
|-|-|
| The rules | grid, maze, bell, walk, play |
| Mazes | plan reads a drawing, chambers has twelve, builder makes more, and levels numbers them |
| What follows from a walk | solver, jams, words, shapes |
| Made mazes | draft, mirror, judge, made, link, draft_words |
| State and input | address, game, progress, pointer, keyboard, cues, speaker, background |
| The workshop's state and input | workshop, tools, shelf, copier |
| Views | app, board, masonry, gates, cord, timeline, panel, picker, help |
| The workshop's views | workshop_screen, bench, gate_form |

A change to the builder, its recipes, the solver or `jams.first_wedge` can change the numbered mazes,
and so break links to them and the cords that were saved in them. Links to made mazes depend on the
form in link.stet, and on the judge never taking more steps for a maze of one way than it does now.

Of Stet's parts, it uses the look, icons, extra/undo, and the widgets dialog, shortcuts, toasts and
tooltips. It leaves extra/zoomable, since that takes the drags and arrow keys that draw the cord. It
leaves tabs, since the workshop's tools share one board, which needs the arrow keys, and
extra/data_table, since the shelf is a list of links in a fixed order. The timeline has one thumb, so
it's the browser's own slider.
