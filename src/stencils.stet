// Writes one label, such as app-2023-{#}-{#}.log, for names that are the same but for numbers.
// Unlike a range, it doesn't say which names exist.
import ./names { is_plain }

pub type Piece = text(Text) | any_number

// There's a piece for each number in a name, and for each stretch of other characters.
pub data Stencil { pieces: List<Piece> }

spec fn Piece.fits(self, part: [u8]) -> Bool {
  match self {
    :text(text) => text.bytes == part
    :any_number => every byte in part { '0' <= byte <= '9' }
  }
}

pub spec fn Stencil.fits(self, name: [u8]) -> Bool {
  parts = name.chunks_by(byte => byte.is_digit())
  parts.size == @pieces.size and every at, piece in @pieces { piece.fits(parts[at]) }
}

// Keeps all that's written the same in every name. The names have to have one pattern.
pub fn covering(family: [Str]) -> Stencil {
  require family.size > 0
  claim every name in family { result.fits(name.bytes) }

  var stencil = Stencil {
    pieces: parts_of(family[0]).map(part => Piece.text(part.utf8() else panic("digits are ASCII"))),
  }

  for name in family { stencil.widen(name) }
  stencil
}

fn parts_of(name: Str) -> List<[u8]> { name.bytes.chunks_by(byte => byte.is_digit()) }

fn Stencil.widen(edit self, name: Str) {
  claim @fits(name.bytes)
  claim every other: List<u8> {
    if (old self).fits(other) { @fits(other) }
  }

  parts = parts_of(name)
  if parts.size != @pieces.size { panic("the names have one pattern") }
  for at, part in parts {
    if @pieces[at] is :text(text) and text.bytes == part { continue }
    if not is_number(part) or (@pieces[at] is :text(text) and not is_number(text.bytes)) {
      panic("the names have one pattern")
    }

    @pieces[at] = :any_number
  }
}

fn is_number(part: [u8]) -> Bool { part.all(byte => byte.is_digit()) }

pub fn Stencil.varying_numbers(self) -> Int { @pieces.count(piece => piece is :any_number) }

pub fn Stencil.label(self) -> Text {
  claim is_plain(result)

  var label = ""
  for at, piece in @pieces {
    match piece {
      :text(text) => label.add(names.escaped_part(text, is_start: at == 0))
      :any_number => label.add(`{#}`)
    }
  }

  label
}

expect covering(["app-2023-01-31.log", "app-2023-02-01.log"]).label() == `app-2023-{#}-{#}.log`
expect covering(["1-2.mp3", "10-2.mp3", "1-2.mp3"]).label() == `{#}-2.mp3`

test "a number that's only padded differently varies, and so does one that's too long for an Int" {
  expect covering(["a1b2", "a01b2"]).label() == `a{#}b2`
  expect covering(["1".repeat(30), "2".repeat(30)]).label() == `{#}`
}

test "the rest of the name is escaped, so none can pass for such a label" {
  expect covering([" \{#}1 é\n", " \{#}2 é\n"]).label() == `\x20\{#\}{#} é\x0a`
}
