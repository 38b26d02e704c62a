// The row of chambers, which also shows the ones that have been solved.
import icons { Icon }
import ./chambers { chambers }
import ./game
import ./levels
import ./progress { Visit }

pub view Picker() {
  <nav aria-label="Mazes">
    for i, chamber in chambers key i {
      number = i + 1
      visit = progress.visit(:numbered(number))
      <a
        href="?maze={number}"
        class="medal"
        class.solved={visit.is_solved}
        class.unaided={visit.is_solved and not visit.had_hint}
        data-tip="{chamber.title}{standing(visit)}"
        aria-label="{number}. {chamber.title}{standing(visit)}"
        aria-current={if game.number == number { "page" }}
      >
        {number}
      </a>
    }
    <a
      href="?maze={progress.first_unsolved(chambers.size + 1)}"
      class="medal"
      data-tip="Uncharted mazes"
      aria-label="Uncharted mazes"
      aria-current={if game.number is some(number) and not levels.is_chamber(number) { "page" }}
    >
      <Icon name={icons.infinity}/>
    </a>
  </nav>
}

fn standing(visit: Visit) -> Str {
  if not visit.is_solved { return "" }
  if visit.had_hint { ", solved with hints" } else { ", solved" }
}
