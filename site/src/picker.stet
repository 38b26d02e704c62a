// The row of chambers and the shelf of made mazes, which also show the ones that have been solved.
import icons { Icon }
import ./chambers { chambers }
import ./game
import ./levels
import ./link
import ./progress { Visit }
import ./shelf

pub view Picker() {
  <nav aria-label="Mazes">
    for i, chamber in chambers key i {
      number = i + 1
      visit = progress.visit(:numbered(number))
      <a
        href="?maze={number}"
        class="medal"
        class.solved={visit.is_solved}
        class.unaided={visit.is_solved and not visit.had_hint}
        data-tip="{chamber.title}{standing(visit)}"
        aria-label="{number}. {chamber.title}{standing(visit)}"
        aria-current={if game.number == number { "page" }}
      >
        {number}
      </a>
    }
    <a
      href="?maze={progress.first_unsolved(chambers.size + 1)}"
      class="medal"
      data-tip="Uncharted mazes"
      aria-label="Uncharted mazes"
      aria-current={if game.number is some(number) and not levels.is_chamber(number) { "page" }}
    >
      <Icon name={icons.infinity}/>
    </a>
  </nav>
}

pub view Shelf() {
  live items = shelf.listed()

  <section class="shelf" aria-labelledby="shelf">
    <h3 id="shelf">"Shelf"</h3>
    if @items.is_empty() { <p>"Each made maze that you open is kept here."</p> }
    <ul>
      for item in @items {
        (title, size) = (item.draft.shown_title(), item.draft.maze.size)
        <li>
          <a href={link.address(item.draft)} aria-label="{title}{standing(item.visit)}">
            <span
              class="medal"
              class.solved={item.visit.is_solved}
              class.unaided={item.visit.is_solved and not item.visit.had_hint}
            >
              if item.visit.is_solved { <Icon name={icons.check}/> }
            </span>
            <bdi>{title}</bdi>
            <small>"{size} × {size}"</small>
          </a>
        </li>
      }
    </ul>
  </section>
}

fn standing(visit: Visit) -> Str {
  if not visit.is_solved { return "" }
  if visit.had_hint { ", solved with hints" } else { ", solved" }
}
