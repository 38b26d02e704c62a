# The Cord Jams the Gates

A puzzle in a maze that rearranges at every bell. Walk to the center on a limited cord. A gate that
would close on the cord sticks, and so does every gate of its color, so an early detour can hold a
distant door open. Twelve chambers teach the game, and after them each number builds a new maze, at
an address that you can share, such as `/?maze=40`.

It's a page of HTML and SVG, written in Stet. Stet's pages are experimental, and this one has only
been tried in Chromium.

    stet run --watch    # serves it at http://127.0.0.1:8080, with Node 22.15 or later
    stet test           # some of the tests need Chromium
    stet prove
    stet release        # writes the site to site/dist

## How to play

- **Walk** by dragging the ball, tapping a room in line with it, or with the arrow keys.
- **Reel in** by going backward from the end of the cord.
- **Scrub** by dragging along the cord, with the slider, or with `,` and `.`. That loses nothing.
  *Cut here*, or walking off from an earlier step, drops the rest, and *Undo* brings it back.
- **Hint** shows the last step that's still on the way, and points on from there. A chamber's medal
  is gold if you first solved it without a hint.

The browser keeps each maze's cord and your medals. If two tabs have the same maze open, the cord
that changed last is the one that's kept.

## The rules

These are proved for every maze and every walk, in bell.stet, walk.stet and play.stet.

1. Gates move only at a bell, which falls after exactly every so many steps.
2. At a bell, all the gates of a color move on once, unless one of them would close on the cord laid
   by then. Then they all stay still. The step that rings the bell counts as laid.
3. No gate ever stands on the cord, and a color that's jammed stays as it is for the rest of the walk.
4. A step is taken exactly when it goes through a doorway that has no wall or shut gate, into a room
   that the walk hasn't been in, with cord to spare and the center not yet reached. A move that's
   refused changes nothing.
5. Shortening the cord leaves the earlier steps as they were, and the maze at a step depends only on
   the way taken to it. So shortening restores the maze exactly.
6. Scrubbing never changes the walk, and gives the walk as it would be if shortened to that step.

The proofs say nothing about a call that panics, as one would on a coordinate near 2^63.

These are only tested:

- Which doorway a gate shuts after so many moves, and which room lies beyond a doorway. The proofs
  rely on the same code for those. A test also compares random walks with a plain replay.
- Each chamber has exactly one way through, and from the second on it needs a gate to be held open
  by a linked one. The builder checks the same of each maze that it makes, using a solver that's
  tested against trying every walk. That it always finds a maze is only tried on a few numbers.
- All that the page draws and says, the pointer and the keys, hints, Undo and saving. The tests see
  which sound is asked for, but not how it sounds.

The brief left some things open, and these are the choices made. The cord can't enter a room twice,
so each room on it is one moment to scrub to. It's exactly as long as the answer. Only cord in the
doorway that a gate is about to shut jams it, and a gate swings over any that merely lies nearby.

## The code

It's all in site/src.

| Part | Files |
|-|-|
| The rules | grid, maze, bell, walk, play |
| Mazes | plan reads a drawing, chambers has twelve, builder makes more, and levels numbers them |
| What follows from a walk | solver, jams, words, shapes |
| State and input | game, progress, pointer, keyboard, cues, speaker |
| Views | app, board, masonry, gates, cord, timeline, panel, picker, help |

A change to the builder or its recipes changes the numbered mazes, and so breaks links to them.

Of Stet's parts, it uses the look, icons, extra/undo, and the widgets dialog, shortcuts and tooltips.
It leaves extra/zoomable, since that takes the drags and arrow keys that draw the cord. The timeline
has one thumb, so it's the browser's own slider.
