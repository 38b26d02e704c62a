// What the page's address asks for.
import router
import ./levels { Number }

pub type Place = numbered(Number) | made(code: Text) | nowhere

pub live place = place_of(router.query("maze"), router.query("made"))

fn place_of(number: Text?, code: Text?) -> Place {
  if code is some(given) { return :made(given) }
  if levels.parse(number else "") is some(parsed) { :numbered(parsed) } else { :nowhere }
}
