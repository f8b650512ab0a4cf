// Parses a message without blaming it for the messages that are attached to it.
import extra/mime

pub fn holds_message(headers: mime.Headers) -> Bool {
  headers.content_type() is "message/rfc822" | "message/global"
}

// Returns the message, and the first of its own problems.
pub fn parse(bytes: [u8], limits: mime.Limits) -> (mime.Part, Text?) {
  (message, problems) = mime.parse(bytes, limits)
  clash: Text? = if shares_boundary(message, [], false) {
    "an attached message has the same boundary, so their parts can't be told apart"
  } else {
    none
  }

  if problems.is_empty() { return (message, clash) }

  // `mime.parse` looks inside attached messages too. It lists their problems with this one's, and
  // may run out of room for the parts after them.
  blanked = blank_attached(bytes, limits)
  (outer, own_problems) = mime.parse(blanked, limits)
  (restored(outer, bytes), own_problems.first().map(problem => "{problem}") else clash)
}

// Whether an attached message uses one of the boundaries `around` it. Its parts would pass for the
// outer message's, and for whole even if it was cut off.
fn shares_boundary(part: mime.Part, around: [Text], is_attached: Bool) -> Bool {
  if not part.is_multipart {
    return part.parts.any(inner => shares_boundary(inner, around, true))
  }

  boundary = part.headers.param_lossy("content-type", "boundary") else ""
  if not is_attached {
    around_parts = around + [boundary]
    return part.parts.any(inner => shares_boundary(inner, around_parts, false))
  }

  // A header that stops in a line may have just the start of its boundary.
  (around.has(boundary) and part.headers.raw.ends_with("\n"))
    or part.parts.any(inner => shares_boundary(inner, around, true))
}

// Writes line ends over each attached message, so that every offset stays as it was.
fn blank_attached(bytes: [u8], limits: mime.Limits) -> List<u8> {
  var reader = mime.Reader.new(limits), blanked = List<u8>(), is_attached = false
  reader.push(bytes)
  reader.end_input()
  loop {
    // What's wrong outside the attached messages is left in place, for `mime.parse` to find.
    event = (reader.next() catch _ { continue }) else return blanked

    // A stray line may end a header and begin its body, where it would be written over.
    if event is :headers {
      is_attached = holds_message(reader.headers()) and not reader.saw_stray_line
    }

    if is_attached and event is :body {
      blanked.grow_by(reader.event_bytes().size, '\n')
    } else {
      blanked.extend(reader.event_bytes())
    }
  }
}

// The part with the body that it has in `bytes`.
fn restored(part: mime.Part, bytes: [u8]) -> mime.Part {
  from bytes

  var parts = List<mime.Part>()
  if part.is_multipart {
    for inner in part.parts { parts.push(restored(inner, bytes)) }
  }

  mime.Part {
    headers: part.headers,
    body: bytes[part.body_start..part.end],
    start: part.start,
    body_start: part.body_start,
    end: part.end,
    is_multipart: part.is_multipart,
    parts,
  }
}
