// Which maze is meant, in an address or in saved progress.
import ./chambers { chambers }

pub type Place = chamber(number: Int)

pub fn Place.id(self) -> Text {
  match self {
    :chamber(number) => "{number}"
  }
}

pub fn Place.parse(id: Str) -> Place? {
  number = try id.to_int()
  if 1 <= number <= chambers.size { :chamber(number) } else { none }
}

expect Place.parse("12") == Place.chamber(12)
expect ["0", "13", "", "one"].all(id => Place.parse(id) is none)
