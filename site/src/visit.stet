// What the browser remembers of one maze, and the medal that comes of it.
import json { Json }
import ./grid { Heading }

// Only the route is kept. It's walked again when it's loaded, so no save can break a rule.
pub data Visit { route: List<Heading> = [], is_solved: Bool = false, had_hint: Bool = false }
Visit is Json

pub type Medal = unsolved | hinted | gold

pub fn Visit.medal(self) -> Medal {
  if not @is_solved { return :unsolved }
  if @had_hint { :hinted } else { :gold }
}
