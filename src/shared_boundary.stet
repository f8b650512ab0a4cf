// Finds an attached message that uses a boundary of the message around it. Its parts would pass for
// the outer message's, and for whole even if it was cut off.
import extra/mime
import ./attachment

pub fn is_found_in(message: mime.Part) -> Bool { is_found_below(message, []) }

// Goes down through the outer message's own parts, and gathers the boundaries around each.
fn is_found_below(part: mime.Part, around: [Text]) -> Bool {
  if not part.is_multipart {
    return not around.is_empty() and reuses_boundary(part, around, mime.Limits {}.max_depth)
  }

  around_parts = around + [boundary_of(part)]
  part.parts.any(inner => is_found_below(inner, around_parts))
}

// Whether anything inside this part has one of these boundaries. That shows as a multipart with no
// parts, since they were taken for the outer message's.
fn reuses_boundary(part: mime.Part, boundaries: [Text], levels_left: Int) -> Bool {
  if levels_left <= 0 { return false }

  if not part.parts.is_empty() {
    return part.parts.any(inner => reuses_boundary(inner, boundaries, levels_left - 1))
  }

  // A header that stops in a line may have just the start of its boundary.
  if part.is_multipart {
    return boundaries.has(boundary_of(part)) and part.headers.raw.ends_with("\n")
  }

  // `mime.parse` left this unopened, as it does a .eml file or a message that's encoded. Only
  // Base64 hides a boundary's line, so any other has to be opened here.
  if not attachment.is_labeled_as_message(part.headers) { return false }
  if part.headers.transfer_encoding() is :base64 { return false }

  bytes = part.decoded_body_lossy()
  (message, _) = mime.parse(bytes, mime.Limits { max_depth: levels_left - 1 })
  reuses_boundary(message, boundaries, levels_left - 1)
}

fn boundary_of(part: mime.Part) -> Text {
  part.headers.param_lossy("content-type", "boundary") else ""
}
