// The row of chambers and the shelf of made mazes, which also show the ones that have been solved.
import icons { Icon }
import ./chambers { chambers }
import ./game
import ./levels
import ./link
import ./progress
import ./shelf
import ./visit { Medal }

pub view Picker() {
  <nav aria-label="Mazes">
    for i, chamber in chambers key i {
      number = i + 1
      medal = progress.visit(:numbered(number)).medal()
      <a
        href="?maze={number}"
        class={classes(medal)}
        data-tip="{chamber.title}{standing(medal)}"
        aria-label="{number}. {chamber.title}{standing(medal)}"
        aria-current={if game.number == number { "page" }}
      >
        {number}
      </a>
    }
    <a
      href="?maze={progress.first_unsolved(chambers.size + 1)}"
      class="medal"
      data-tip="Uncharted mazes"
      aria-label="Uncharted mazes"
      aria-current={if game.number is some(number) and not levels.is_chamber(number) { "page" }}
    >
      <Icon name={icons.infinity}/>
    </a>
  </nav>
}

pub view Shelf() {
  live items = shelf.listed()

  <section class="shelf" aria-labelledby="shelf">
    <h3 id="shelf">"Shelf"</h3>
    if @items.is_empty() { <p>"Each made maze that you open is kept here."</p> }
    <ul>
      for item in @items {
        (title, size) = (item.draft.shown_title(), item.draft.maze.size)
        <li>
          <a href={link.address(item.draft)} aria-label="{title}{standing(item.medal)}">
            <span class={classes(item.medal)}>
              if item.medal != :unsolved { <Icon name={icons.check}/> }
            </span>
            <bdi>{title}</bdi>
            <small>"{size} × {size}"</small>
          </a>
        </li>
      }
    </ul>
  </section>
}

table classes(medal: Medal) -> Literal {
  :unsolved => "medal"
  :hinted   => "medal solved"
  :gold     => "medal solved unaided"
}

table standing(medal: Medal) -> Str {
  :unsolved => ""
  :hinted   => ", solved with hints"
  :gold     => ", solved"
}
