// What the page's address asks for.
import router
import ./levels { Number }

pub type Place = numbered(Number) | made(code: Text) | workshop | nowhere

pub live place: Place = if router.query("made") is some(code) {
  :made(code)
} else if router.query("workshop") is not none {
  :workshop
} else if levels.parse(router.query("maze") else "") is some(number) {
  :numbered(number)
} else {
  :nowhere
}
