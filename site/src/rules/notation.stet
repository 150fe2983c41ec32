// Spaces as text, such as "3 . x / . 1 .". A number is a wheel, a dot is open and an x is crossed
// out. Slashes may part the rows, and are only for the reader.
import ./balance { Space, Weight }

pub fn parse(text: Str) -> List<Space>? {
  var spaces = List<Space>()
  for word in text.words() {
    match word {
      "/" => continue
      "." => spaces.push(:open)
      "x" => spaces.push(:crossed)
      else => spaces.push(:wheel(try Weight.of(try word.to_int())))
    }
  }

  spaces
}

// This is for text in the source, where a mistake is a bug.
pub fn spaces(text: Str) -> List<Space> { parse(text) else panic("these aren't spaces") }

pub fn write(all: [Space]) -> Text { all.map(symbol).join(" ") }

fn symbol(space: Space) -> Text {
  match space {
    :open => "."
    :crossed => "x"
    :wheel(weight) => "{weight}"
  }
}

expect spaces("10 . / x") == [:wheel(10), :open, :crossed]
expect parse("11") is none and parse("0") is none and parse("brie") is none

test "what's written reads back" (all: List<Space>) { expect parse(write(all)) == all }
