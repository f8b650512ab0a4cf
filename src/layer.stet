// Parses a message without blaming it for the messages that are attached to it.
import extra/mime

pub fn holds_message(headers: mime.Headers) -> Bool {
  headers.content_type() is "message/rfc822" | "message/global"
}

// Like `mime.parse`, which also looks inside attached messages. It lists their problems with the
// outer message's, and may run out of room for the parts after them.
pub fn parse(bytes: [u8], limits: mime.Limits) -> (mime.Part, List<mime.RecoverableError>) {
  (message, problems) = mime.parse(bytes, limits)
  if problems.is_empty() { return (message, problems) }

  blanked = blank_attached(bytes, limits)
  (outer, own_problems) = mime.parse(blanked, limits)
  (restored(outer, bytes), own_problems)
}

// Writes line ends over each attached message, so that every offset stays as it was.
fn blank_attached(bytes: [u8], limits: mime.Limits) -> List<u8> {
  var reader = mime.Reader.new(limits), blanked = List<u8>(), is_attached = false
  reader.push(bytes)
  reader.end_input()
  loop {
    // What's wrong outside the attached messages is left in place, for `mime.parse` to find.
    event = (reader.next() catch _ { continue }) else return blanked

    // A stray line may end a header and begin its body, where it would be written over.
    if event is :headers {
      is_attached = holds_message(reader.headers()) and not reader.saw_stray_line
    }

    if is_attached and event is :body {
      blanked.grow_by(reader.event_bytes().size, '\n')
    } else {
      blanked.extend(reader.event_bytes())
    }
  }
}

// The part with the body that it has in `bytes`.
fn restored(part: mime.Part, bytes: [u8]) -> mime.Part {
  from bytes

  var parts = List<mime.Part>()
  if part.is_multipart {
    for inner in part.parts { parts.push(restored(inner, bytes)) }
  }

  mime.Part {
    headers: part.headers,
    body: bytes[part.body_start..part.end],
    start: part.start,
    body_start: part.body_start,
    end: part.end,
    is_multipart: part.is_multipart,
    parts,
  }
}
