// The test for text that has to say something. Saved types only refuse what `is_blank` does, since
// older data may have other text with nothing to see. So each mutation tests what's newly typed.
import unicode

pub fn looks_blank(text: Str) -> Bool {
  claim if text.is_blank() { result }

  for c in text.chars {
    if not c.is_space()
        and unicode.category(c) != :control
        and not unicode.is_default_ignorable(c) {
      return false
    }
  }

  true
}
