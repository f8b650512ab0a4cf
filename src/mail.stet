// Walks through dealers' messages and those attached to them, and collects their sheets' quotes.
import extra/mime
import ./attachment
import ./book { Book }
import ./mail_date
import ./outer_message
import ./sheet { Dealer, Origin }

const cut_in_line = "the mailbox ends in the middle of a line"
const cut_in_header = "the message stops in its header"

pub type Inbox {
  pub readonly book: Book,
  pub readonly skipped: List<Text> = [],  // a line about each thing that couldn't be read
  message_count: Size = 0,
}
  // Later mail never loses a quote or a report.
  claim every method {
    (old @book.received).is_prefix_of(@book.received) and (old @skipped).is_prefix_of(@skipped)
  }
  claim every method { @book.as_of == old @book.as_of }

pub fn Inbox.new(as_of: Moment? = none) -> Inbox { Inbox { book: Book(as_of) } }

// Reads one of the mailbox's own messages.
pub fn Inbox.add_message(edit self, bytes: [u8]) {
  @message_count += 1
  place = "message {@message_count}"
  (message, problem) = outer_message.parse(bytes)
  here = with_sender(place, message.headers)

  // Damage may have cut a rate short and left it a valid number, so none of the message is used.
  if problem is some(reason) { return @skip(here, reason) }

  // A message of one part has no closing boundary to miss, but a mailbox ends every line.
  open_line = bytes.cut_last('\n').1 else bytes
  if not message.is_multipart and not open_line.is_empty() { return @skip(here, cut_in_line) }
  if not is_ended(message.headers) { return @skip(here, cut_in_header) }

  // Past a closing boundary, this message is whole, but the line may have begun the next one.
  if not open_line.is_empty() and not open_line.starts_with("--") {
    @skip("what follows {place}", cut_in_line)
  }

  @read_attachments(message, here, depth: 0)
}

// Reads a message that's forwarded inside `depth` others. It may have been cut before it was
// forwarded, so their closing boundaries don't show that it's whole. Unlike the mailbox, it needn't
// end its last line, so that's left to the sheet's own check.
fn Inbox.read_attached_message(edit self, part: mime.Part, place: Str, depth: Int) {
  bytes = part.decoded_body_strict() catch e {
    return @skip(with_sender(place, mime.Headers.parse(part.decoded_body_lossy())), e.message)
  }

  (message, problem) = outer_message.parse(bytes)
  here = with_sender(place, message.headers)
  if depth > mime.Limits {}.max_depth { return @skip(here, "{mime.RecoverableError.too_deep}") }
  if problem is some(reason) { return @skip(here, reason) }
  if not is_ended(message.headers) { return @skip(here, cut_in_header) }

  @read_attachments(message, here, depth)
}

// `place` says where the message is, and `depth` how many others it's forwarded inside.
fn Inbox.read_attachments(edit self, message: mime.Part, place: Str, depth: Int) {
  origin = origin_of(message.headers)
  may_be_cut = not message.is_multipart  // It has no closing boundary to show that it's whole.
  for part in message.attachments() {
    name = "{place}, {part.headers.file_name() else "attachment"}"
    match attachment.kind_of(part) {
      :sheet => @read_sheet(part, origin, may_be_cut, name)
      :message => @read_attached_message(part, name, depth + 1)
      :workbook => @skip(name, "a workbook can't be read, so ask for it as CSV")
      :wrapper => @skip(name, "what's packed or encrypted can't be read, so ask for a plain CSV")
      :other => {}
    }
  }
}

fn Inbox.read_sheet(edit self, part: mime.Part, origin: Origin?, may_be_cut: Bool, place: Str) {
  // Every quote of the sheet reaches the book, and there's a report for each bad row.
  claim every sheet.parse(_, _, _) returned parsed {
    @book.received == old @book.received + parsed.quotes
      and @skipped.size == old @skipped.size + parsed.bad_rows.size
  }

  // A sheet that isn't read gives no quotes, and is reported.
  claim if not sheet.parse returned _ {
    @book.received == old @book.received and @skipped.size > old @skipped.size
  }

  sender = origin else return @skip(place, "the message doesn't have one From address")
  _ = part.decoded_body_strict() catch e { return @skip(place, e.message) }

  // The cells that matter are ASCII, so a character that's lost can only be in another column, or
  // else get its row refused.
  parsed = sheet.parse(part.text_lossy(), sender, may_be_cut) catch e { return @skip(place, "{e}") }
  for at, row in parsed.bad_rows {
    invariant @skipped.size == old @skipped.size + at and @book.received == old @book.received

    @skip("{place}, line {row.line}", row.problem.message)
  }

  for at, quote in parsed.quotes {
    invariant @book.received == old @book.received + parsed.quotes[..at]

    @book.add(quote)
  }
}

fn Inbox.skip(edit self, place: Str, reason: Str) { @skipped.push("{place}: {reason}") }

// Whether the header has the blank line that ends it.
fn is_ended(headers: mime.Headers) -> Bool {
  headers.raw.ends_with("\n\n") or headers.raw.ends_with("\n\r\n")
}

fn with_sender(place: Str, headers: mime.Headers) -> Text {
  if sender_of(headers) is some(sender) { "{place} from {sender}" } else { place }
}

fn sender_of(headers: mime.Headers) -> Dealer? {
  [field] = headers.get_all("from") else return none
  senders = mime.parse_mailboxes_strict(field) catch _ { return none }
  [sender] = senders else return none
  Dealer.of(sender.address.lower_ascii())
}

fn origin_of(headers: mime.Headers) -> Origin? {
  Origin {
    dealer: try sender_of(headers),
    sent: mail_date.latest_moment(headers.get_text("date") else ""),
  }
}
