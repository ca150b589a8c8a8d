// Refusing a name or a title that has nothing to see, in the words of its own type.
import calls
import json { Json }
import ../share/blank { looks_blank }

// A `where` can't take its message from a constant, so this finds it by giving T an empty text.
fn message_of<T: Json + Owned>() -> Text {
  _ = json.decode<T>(`""`) catch refusal { return "{refusal.reason}" }
  panic("a name's type refuses empty text")
}

pub fn check<T: Json + Owned>(name: Str, field: Str? = none) {
  claim fails == looks_blank(name)

  if looks_blank(name) { fail calls.invalid(message_of<T>(), field: field) }
}
