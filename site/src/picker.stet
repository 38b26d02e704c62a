// The row of chambers, which also shows the ones that have been solved.
import ./chambers { chambers }
import ./game
import ./place { Place }
import ./progress { Visit }

pub view Picker() {
  <nav aria-label="Mazes">
    for i, chamber in chambers key i {
      place = Place.chamber(i + 1)
      visit = progress.visit(place)
      <a
        href="?maze={place.id()}"
        class="medal"
        class.solved={visit.is_solved}
        class.unaided={visit.is_solved and not visit.had_hint}
        title="{chamber.title}{standing(visit)}"
        aria-label="{i + 1}. {chamber.title}{standing(visit)}"
        aria-current={if place == game.place { "page" }}
      >
        {i + 1}
      </a>
    }
  </nav>
}

fn standing(visit: Visit) -> Str {
  if not visit.is_solved { return "" }
  if visit.had_hint { ", solved with hints" } else { ", solved" }
}
