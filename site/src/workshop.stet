// The player's one draft, the changes to it, and its verdict.
import storage
import extra/undo { History }
import ./address
import ./background
import ./draft { Draft, Period, Side, Title, longest_title }
import ./draft_words
import ./grid { Spot }
import ./judge { Verdict }
import ./link
import ./maze { Gate, Maze }

// The draft is saved as its link's code, so reading it checks all that opening a link does but the
// verdict. After another tab's change, Undo would erase that tab's work.
live saved = storage.slot("cord-and-gates.draft", "", on.outside_change: forget_changes())
pub live current = link.read(@saved.value) else Draft(5)

var history = History<Text>.new(max_steps: Size.max_items())
pub live can_undo = @history.can_undo()

// A burst of typing in the title is one change.
var is_typing = false

// Why the last change was refused, until the next one.
pub var notice: Text? = none

pub fn read_again() { @saved.read_again() }

// A verdict is kept with its maze, so it can't be taken for another's.
var judged: (Maze, Verdict)? = none

pub live verdict: Verdict? = if @judged is some((maze, given)) and maze == @current.maze {
  given
} else {
  none
}

task judge_draft {
  run while address.place == :workshop
  restart on @current.maze

  maze = @current.maze
  given = await background.run(() => judge.judge(maze))
  @judged = (maze, given)
}

// Every change to the draft but an Undo ends here.
fn change(next: Draft, is_typed: Bool = false) {
  (before, after) = (link.write(@current), link.write(next))
  @notice = none
  if after == before { return }
  if not (is_typed and @is_typing) { @history.record(before) }
  @is_typing = is_typed
  @saved.set(after)
}

pub fn undo() {
  var code = link.write(@current)
  if not @history.undo(edit code) { return }
  (@notice, @is_typing) = (none, false)
  @saved.set(code)
}

fn forget_changes() {
  @history.clear()
  (@notice, @is_typing) = (none, false)
}

// On a phone, the place for the reason may have been scrolled away.
pub fn refuse(reason: Str) {
  @notice = reason
  Window.scroll_into_view("prompt")
}

pub fn clear_notice() { @notice = none }

pub fn start_new(size: Side) { change(Draft(size)) }

pub fn start_from(original: Draft) { change(original) }

pub fn toggle_wall(doorway: Spot) {
  var next = copy @current
  next.toggle_wall(doorway) catch clash {
    return refuse("No wall can go there: {draft_words.clash(clash)}.")
  }

  change(next)
}

// Returns false if it's refused.
pub fn hang(gate: Gate) -> Bool {
  var next = copy @current
  next.hang(gate) catch clash {
    refuse("Two gates can't share a doorway: {draft_words.clash(clash)}.")
    return false
  }

  change(next)
  true
}

pub fn remove_gate(post: Spot) {
  var next = copy @current
  next.remove_gate(post)
  change(next)
}

pub fn move_entrance(column: Int) {
  var next = copy @current
  next.move_entrance(column)
  change(next)
}

// Returns false if it's refused.
pub fn mirror() -> Bool {
  var next = copy @current
  next.mirror() catch found {
    post = draft_words.post_name(found.wheel.post)
    refuse("A wheel always goes clockwise, so the one on {post} can't be mirrored.")
    return false
  }

  change(next)
  true
}

pub fn set_bell(steps: Period) {
  var next = copy @current
  next.set_bell(steps)
  change(next)
}

// A field's own `maxlength` would count an emoji twice.
pub fn type_title(typed: Str) {
  var next = copy @current
  next.title = Title.of(typed) else {
    @notice = "A title can have up to {longest_title} characters."
    return
  }

  change(next, is_typed: true)
}

pub fn stop_typing() { @is_typing = false }
