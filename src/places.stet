// Places in a document, which are written as JSON Pointers (RFC 6901).

// Returns what to add to an object's place to get the place of its member.
pub fn step_to(name: Str) -> Text { "/{name.replace("~", "~0").replace("/", "~1")}" }

// The pointer to the whole document is empty, which wouldn't show in a message.
pub fn shown(place: Str) -> Str {
  if place.is_empty() { "the document" } else { place }
}

expect step_to("a/b~1") == "/a~1b~01"
