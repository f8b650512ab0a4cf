// Decides what an attachment is, by its name, its type and its contents.
import extra/mime
import ./sheet

// A wrapper packs or encrypts other files, as winmail.dat and rates.zip do.
pub type Kind = sheet | message | workbook | wrapper | other

// These signs often disagree, so they're tried in order, and the first that fits decides.
pub fn kind_of(part: mime.Part) -> Kind {
  // 1. A message's type. Its name may be just its subject, which can end in anything.
  content_type = part.headers.content_type()
  if is_message_type(content_type) { return :message }

  // 2. An archive's type, since what's packed under a name such as rates.csv could pass for a
  //    sheet.
  // But a workbook is a zip file inside, so it may have that type.
  named = kind_by_name(part.headers)
  if is_archive_type(content_type) and named is not :workbook { return :wrapper }

  // 3. The name, since mail programs give one kind of file all sorts of types.
  if named is some(kind) { return kind }

  // 4. The type of a sheet or a wrapper.
  if is_sheet_type(content_type) { return :sheet }
  if is_wrapper_type(content_type) { return :wrapper }

  // 5. The contents.
  if may_hold_sheet(part) { return :sheet }

  // 6. A workbook's type. It comes last because Windows gives Excel's to CSV files too.
  if is_workbook_type(content_type) { :workbook } else { :other }
}

// Whether its type or its name says that it's a message, even if `kind_of` wouldn't open it.
pub fn is_labeled_as_message(headers: mime.Headers) -> Bool {
  is_message_type(headers.content_type()) or kind_by_name(headers) is :message
}

fn kind_by_name(headers: mime.Headers) -> Kind? {
  name = (try headers.file_name()).lower_ascii()
  match try name.cut_last('.').1 {
    "csv" | "tsv" => :sheet
    "eml" => :message
    "xls" | "xlsx" | "xlsm" | "xlsb" | "ods" => :workbook
    "zip" | "zipx" | "gz" | "gzip" | "tgz" | "7z" | "rar" => :wrapper
    "p7m" | "pgp" | "gpg" | "msg" | "mbox" => :wrapper
    "dat" if name == "winmail.dat" => :wrapper
    else => none
  }
}

// A type that a sheet often has gets the benefit of the doubt. Any other needs a whole header.
fn may_hold_sheet(part: mime.Part) -> Bool {
  is_usual = is_usual_type_for_sheet(part.headers.content_type())
  _ = part.decoded_body_strict() catch _ {
    if is_usual { return true }
  }

  // UTF-16 with no byte-order mark comes out with a NUL beside each letter.
  text = part.text_lossy().replace("\0", "")
  (is_usual and sheet.first_line_says_bid_and_ask(text)) or sheet.has_header_on_any_line(text)
}

pub fn is_message_type(content_type: Str) -> Bool {
  content_type is "message/rfc822" | "message/global"
}

fn is_archive_type(content_type: Str) -> Bool {
  subtype = content_type.strip_prefix("application/") else return false
  subtype.trim_prefix("x-") is "zip" | "zip-compressed" | "gzip" | "gzip-compressed"
    | "7z-compressed" | "vnd.rar" | "rar" | "rar-compressed" | "compressed" | "compressed-tar"
}

fn is_sheet_type(content_type: Str) -> Bool {
  content_type is "text/csv" | "text/x-csv" | "application/csv" | "application/x-csv"
    | "text/comma-separated-values" | "text/x-comma-separated-values" | "text/tsv"
    | "text/tab-separated-values"
}

// Archives aside, these are for mail that Outlook packed, that's encrypted, or that's in a mailbox.
fn is_wrapper_type(content_type: Str) -> Bool {
  content_type is "application/ms-tnef" | "application/vnd.ms-tnef" | "application/vnd.ms-outlook"
    | "application/pkcs7-mime" | "application/x-pkcs7-mime" | "application/pgp-encrypted"
    | "application/mbox"
}

// These don't say that a file is a sheet, but a sheet often has one.
fn is_usual_type_for_sheet(content_type: Str) -> Bool {
  content_type is "text/plain" | "application/octet-stream" | "application/vnd.ms-excel"
}

fn is_workbook_type(content_type: Str) -> Bool {
  content_type.starts_with("application/vnd.ms-excel") or content_type.contains("spreadsheet")
}
