import ./grid { Heading }
import ./maze { Maze }
import ./plan

// Reads a route such as "nnesw".
pub fn route(letters: Str) -> List<Heading> {
  letters.bytes.map(
    letter => Heading.all.first_where(it => it.name[0] == letter) else panic("no heading")
  )
}

// This has two linked gates that swing and one that wheels, and a bell every three steps.
pub fn courtyard(cord_length: Size = 14) -> Maze {
  plan.read(
    """
      +-+-+-+-+-+
      |         |
      + + + +#J +
      | #       |
      + g.+-+ + +
      |     |   |
      + + +-+ + +
      |       . |
      + + + + g#+
      |    @    |
      +-+-+-+-+-+
      """,
    3,
    cord_length,
  ) catch _ {
    panic("the courtyard is misdrawn")
  }
}

// The way through each chamber, as a separate solver found it.
pub const answers: List<Text> = [
  "wneeenww", "eenwnnws", "eennwnwwwsee", "eennnwsswwswnnee", "wneeeennwnnnwwswses", "nenenwnwwses",
  "wwnneeeeennwnwnwsswse", "wnnesennesennwwnwwsse", "nennneennwwwwswswssseenen",
  "wwneenwwwwnnenwnnneeseseessw", "enwwwnnwnenenesenesesswww", "eeeennnwsswwwwnnnwnnnnesenessssswn",
]

pub const thirteenth_answer = "wwwnenenwwnenneesessw"
