// The code that students type to join a class, such as "K7QM-2X9D".

// This leaves out the characters that are easily confused on a whiteboard: 0, O, 1, I and L.
const alphabet = "23456789ABCDEFGHJKMNPQRSTUVWXYZ"

pub fn random() -> Text {
  var code = ""
  for _ in 0..8 { code.push(alphabet[Random.below(alphabet.size)]) }
  tidy(code)
}

// Spells a code the way that it's saved, whatever case, spaces and hyphens it was typed with.
pub fn tidy(typed: Str) -> Text {
  var code = ""
  for byte in typed.upper_ascii().bytes {
    if byte is not ('0'..='9' | 'A'..='Z') { continue }
    if code.size == 4 { code.push('-') }
    code.push(byte)
  }

  code
}

expect tidy(each("K7QM-2X9D", "k7qm2x9d", " k7 qm – 2x9d ")) == "K7QM-2X9D"
expect tidy("") == ""
