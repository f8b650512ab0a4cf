// Parses a message without blaming it for the messages that are attached to it.
import extra/mime
import ./attachment

// Returns the message, and the first of its own problems.
pub fn parse(bytes: [u8], limits: mime.Limits) -> (mime.Part, Text?) {
  (message, problems) = mime.parse(bytes, limits)
  clash: Text? = if shares_boundary(message, [], limits) {
    "an attached message has the same boundary, so their parts can't be told apart"
  } else {
    none
  }

  if problems.is_empty() { return (message, clash) }

  // `mime.parse` looks inside attached messages too. It lists their problems with this one's, and
  // may run out of room for the parts after them.
  blanked = blank_attached(bytes, limits)
  (outer, own_problems) = mime.parse(blanked, limits)
  (restored(outer, bytes), own_problems.first().map(problem => "{problem}") else clash)
}

// Whether an attached message uses one of the boundaries around it. Its parts would pass for the
// outer message's, and for whole even if it was cut off.
fn shares_boundary(part: mime.Part, around: [Text], limits: mime.Limits) -> Bool {
  if not part.is_multipart {
    return not around.is_empty() and lost_parts(part, around, limits)
  }

  around_parts = around + [boundary_of(part)]
  part.parts.any(inner => shares_boundary(inner, around_parts, limits))
}

// Whether anything inside this part has one of these boundaries, which has taken its parts.
fn lost_parts(part: mime.Part, boundaries: [Text], limits: mime.Limits) -> Bool {
  if limits.max_depth <= 0 { return false }

  deeper = mime.Limits { ..limits, max_depth: limits.max_depth - 1 }
  if not part.parts.is_empty() {
    return part.parts.any(inner => lost_parts(inner, boundaries, deeper))
  }

  // A header that stops in a line may have just the start of its boundary.
  if part.is_multipart {
    return boundaries.has(boundary_of(part)) and part.headers.raw.ends_with("\n")
  }

  // `mime.parse` doesn't look inside a file or an encoding, but only Base64 hides a boundary's
  // line.
  attachment.is_labeled_as_message(part.headers)
    and part.headers.transfer_encoding() is not :base64
    and lost_parts(mime.parse(part.decoded_body_lossy(), deeper).0, boundaries, deeper)
}

fn boundary_of(part: mime.Part) -> Text {
  part.headers.param_lossy("content-type", "boundary") else ""
}

// Writes line ends over each attached message, so that every offset stays as it was.
fn blank_attached(bytes: [u8], limits: mime.Limits) -> List<u8> {
  var reader = mime.Reader.new(limits), blanked = List<u8>(), is_attached = false
  reader.push(bytes)
  reader.end_input()
  loop {
    // What's wrong outside the attached messages is left in place, for `mime.parse` to find.
    event = (reader.next() catch _ { continue }) else return blanked

    // A stray line may end a header and begin its body, where it would be written over.
    if event is :headers {
      is_attached =
        attachment.is_message_type(reader.headers().content_type()) and not reader.saw_stray_line
    }

    if is_attached and event is :body {
      blanked.grow_by(reader.event_bytes().size, '\n')
    } else {
      blanked.extend(reader.event_bytes())
    }
  }
}

// The part with the body that it has in `bytes`.
fn restored(part: mime.Part, bytes: [u8]) -> mime.Part {
  from bytes

  var parts = List<mime.Part>()
  if part.is_multipart {
    for inner in part.parts { parts.push(restored(inner, bytes)) }
  }

  mime.Part {
    headers: part.headers,
    body: bytes[part.body_start..part.end],
    start: part.start,
    body_start: part.body_start,
    end: part.end,
    is_multipart: part.is_multipart,
    parts,
  }
}
