// The test for text that has to say something. Saved types only refuse what `is_blank` does, since
// older data may have other text with nothing to see. So each mutation tests what's newly typed.
import unicode

pub fn looks_blank(text: Str) -> Bool {
  claim if text.is_blank() { result }

  for c in text.chars {
    is_control = Int(c) is 0..=0x1f | 0x7f..=0x9f
    if not c.is_space() and not is_control and not unicode.is_default_ignorable(c) { return false }
  }

  true
}
