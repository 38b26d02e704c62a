# Reviews

## 2027-01-09, at 8b03073

One small bug was found, and none in the game's rules, the verdicts or Mirror.

### What was tried

All of it was on the built site, in Chromium, with real key, mouse and touch events.

- **Against a separate model,** with its own link writer: the verdicts of 385 drawn drafts of every
  size, their mirror images and second mirrors, and the gates, locks and cord after 4,225 drawn steps,
  scrubs, cuts and Undos. The twelve chambers, mazes 13 to 36 and maze 999999 were each won by hints,
  copied, judged and given to Mirror. Nothing differed.
- **Input:** titles of 40 and 41 characters, emoji, control characters and an input method; odd
  addresses; keys while How to play is open; M held down on a draft that's too open; dragging back
  along a won cord; and Back while a maze is being built.
- **Saved work:** damaged and cut-off saves, storage that's full or blocked (the page warns), going
  offline, *Edit a copy* and Undo from two tabs, several tabs opened at once, and a shelf of 1,000.
- **Layout:** long titles in five sideways windows, and the top row at nine widths, 320 to 1000 px.

### Bugs

**1. Made mazes that are opened at the same time go missing from the shelf.**

- *Input:* make five mazes, such as a new draft of 5 with each of the five bells. Open their links in
  five tabs at once, as a browser's "Open all bookmarks" does. Then look at the workshop's shelf.
- *Right answer:* five entries. README.md says that the shelf "lists each made maze that you've
  opened".
- *What it did:* every tab showed its maze, but the shelf had only three or four of them in 7 of 10
  tries, even after a reload, and nothing warned of it. With six links it lost one or two in all 8
  tries, and with two links it lost one in 1 of 10. Tabs that were opened 0.1 s apart lost none.
  An earlier gold medal was never lost, and taking a step in a missing maze puts it on the shelf.

### For the owner to decide

1. **Mirror refuses a third of the chambers, and a quarter of the numbered mazes.** It refused copies
   of chambers 6, 7, 11 and 12, and of mazes 13, 17, 21, 25, 29 and 33, since they have wheels. It gives
   the reason and changes nothing. The ticket names no such exception. This is README.md's open question.
2. **M does nothing in a gate form that was opened by the keys.** Enter on a post puts the focus in
   the Color list, where M neither mirrors nor closes the form. The ticket says that Mirror closes the
   form, and makes an exception only for the title. README.md adds one for drop-down lists.
3. **A look at the workshop ends a chamber's Undo, but no other maze's.** In chamber 2, take four steps,
   press R, click *Workshop*, and go Back. *Undo* is disabled, so the cord is gone for good. In maze 13
   and in a made maze, Undo still brings it back. README.md doesn't say whether this is a "change of maze".
4. **A link written by hand can have line breaks in its title,** which the Title field can't give.
   `/?made=AQUCAygAAAAAAAAAAAAAAAAAAAAAAAAAAABhCgoKCgoKCgoKCgoKCgoKCgoKCgoKCgoKCgoKCgoKCgoKCgoKCgpi_7Wqig`
   has 38, and is accepted. At 568 by 320 the slider starts 939 px down, and at 360 by 740 the board
   starts 1,205 px down. After *Edit a copy* of such a maze, the field hides the breaks that the title keeps.
5. **A save that's cut short costs every chamber's medal and cord,** even the entries before the cut.
   That's as README.md says, and the text is kept in `cord-and-gates.unread`. A shelf that's cut short
   loses only the entry that was cut and any after it.
