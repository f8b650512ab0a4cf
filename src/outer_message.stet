// Parses a message, and finds what's wrong with that message itself. Damage inside one that's
// attached doesn't count against it, but a boundary that they share does.
import extra/mime
import ./attachment
import ./shared_boundary

// Returns the message, and the first of its own problems.
pub fn parse(bytes: [u8]) -> (mime.Part, Text?) {
  (message, problems) = mime.parse(bytes, mime.Limits {})
  clash: Text? = if shared_boundary.is_found_in(message) {
    "an attached message has the same boundary, so their parts can't be told apart"
  } else {
    none
  }

  if problems.is_empty() { return (message, clash) }

  // `mime.parse` looks inside attached messages too. It lists their problems with this one's, and
  // may run out of room for the parts after them.
  blanked = blank_attached(bytes)
  (outer, own_problems) = mime.parse(blanked, mime.Limits {})
  (restored(outer, bytes), own_problems.first().map(problem => "{problem}") else clash)
}

// Writes line ends over each attached message, so that every offset stays as it was. It goes by
// the type alone, as `mime.parse` does, so a .eml file can stay: nothing inside it is a problem
// here.
fn blank_attached(bytes: [u8]) -> List<u8> {
  var reader = mime.Reader.new(mime.Limits {}), blanked = List<u8>(), is_attached = false
  reader.push(bytes)
  reader.end_input()
  loop {
    // What's wrong outside the attached messages is left in place, for `mime.parse` to find.
    event = (reader.next() catch _ { continue }) else return blanked

    // A stray line may end a header and begin its body, where it would be written over.
    if event is :headers {
      is_attached =
        attachment.is_message_type(reader.headers().content_type()) and not reader.saw_stray_line
    }

    if is_attached and event is :body {
      blanked.grow_by(reader.event_bytes().size, '\n')
    } else {
      blanked.extend(reader.event_bytes())
    }
  }
}

// The part with the body that it has in `bytes`.
fn restored(part: mime.Part, bytes: [u8]) -> mime.Part {
  from bytes

  var parts = List<mime.Part>()
  if part.is_multipart {
    for inner in part.parts { parts.push(restored(inner, bytes)) }
  }

  mime.Part {
    headers: part.headers,
    body: bytes[part.body_start..part.end],
    start: part.start,
    body_start: part.body_start,
    end: part.end,
    is_multipart: part.is_multipart,
    parts,
  }
}
