// Spaces as text, such as "3 . x / . 1 .". A number is a wheel, a dot is open and an x is crossed
// out. Slashes may part the rows, and are only for the reader.
import ./balance { Space, Weight }
import ./notes { Note }

pub fn parse(text: Str) -> List<Space>? {
  var spaces = List<Space>()
  for word in text.words() {
    match word {
      "/" => continue
      "." => spaces.push(:open)
      "x" => spaces.push(:crossed)
      else => spaces.push(:wheel(try Weight.of(try word.to_int())))
    }
  }

  spaces
}

// This is for text in the source, where a mistake is a bug.
pub fn spaces(text: Str) -> List<Space> { parse(text) else panic("these aren't spaces") }

pub fn write(all: [Space]) -> Text { all.map(symbol).join(" ") }

fn symbol(space: Space) -> Text {
  match space {
    :open => "."
    :crossed => "x"
    :wheel(weight) => "{weight}"
  }
}

// Notes are written as "0:5 8:3", each with its spot and then its weight.
pub fn write_notes(all: [Note]) -> Text { all.map(note => "{note.spot}:{note.weight}").join(" ") }

// Leaves out any word that isn't a note.
pub fn parse_notes(text: Str) -> List<Note> { text.words().list().filter_map(parse_note) }

fn parse_note(word: Str) -> Note? {
  (spot, some(weight)) = word.cut(':') else return none
  Note { spot: try Size.of(try spot.to_int()), weight: try Weight.of(try weight.to_int()) }
}

expect spaces("10 . / x") == [:wheel(10), :open, :crossed]
expect parse("11") is none and parse("0") is none and parse("brie") is none

test "what's written reads back" (all: List<Space>) { expect parse(write(all)) == all }

expect parse_notes("0:11 -1:2 3 brie 35:10") == [Note { spot: 35, weight: 10 }]

test "notes that are written read back" (all: List<Note>) {
  expect parse_notes(write_notes(all)) == all
}
