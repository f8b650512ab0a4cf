// Which attachments are read as sheets, which are reported, and which are passed over.
import server/scenarios { CommandResult, run_command }
import ./mail { outcome }
import ./main { direct_rate, warning, with_tool }
import ./sample_mail {
  alder, alder_morning, ann, attached, base64_part, birch, date_at, desk, enclosed, mailbox,
  message, one_part, rates_from, row, table_text,
}

const packed = "what's packed or encrypted can't be read, so ask for a plain CSV"
const workbook = "a workbook can't be read, so ask for it as CSV"

test "a sheet is found by its name, its type or its header, in any encoding" {
  utf16 = [u8(0xff), 0xfe] + table_text.bytes.flat_map(byte => [byte, 0])
  part = each(
    attached(row),
    base64_part("text/csv", table_text),
    base64_part("text/x-csv", table_text),
    base64_part("application/csv", table_text),
    base64_part("text/comma-separated-values", table_text),
    base64_part("application/vnd.ms-excel", table_text),
    base64_part("application/vnd.ms-excel; name=RATES.CSV", table_text),
    base64_part("text/plain; name=rates.csv", table_text),
    base64_part("text/plain; name=rates.txt", table_text),
    base64_part("application/octet-stream", table_text),
    base64_part("application/octet-stream; name=rates.csv", utf16),
    base64_part("text/csv", concat(["pair,bid,ask,time,note\n{row},Z", [0xfc], "rich"])),
    "Content-Type: text/csv\nContent-Transfer-Encoding: quoted-printable\n\npair,bid,=\nask,time=0A{row}",
  )

  expect outcome(message(ann, [part])) == ["ann@bank.example EUR/USD 1.08"]
}

test "a message may be nothing but its sheet" {
  expect outcome("From: {ann}\n{attached(row)}\n") == ["ann@bank.example EUR/USD 1.08"]
}

test "every sheet is read, and other mail and attachments are passed over" {
  parts = [
    attached(row),
    base64_part("image/png; name=logo.png", "x"),
    base64_part("text/plain; name=terms.txt", "Asking is forbidden.\nbid,ask"),
    attached(row.replace("EUR", "GBP")),
  ]
  expect outcome(message(ann, parts))
    == ["ann@bank.example EUR/USD 1.08", "ann@bank.example GBP/USD 1.08"]
  expect outcome("Subject: lunch\n\n{table_text}").is_empty()
}

test "a sheet whose name and type don't say so is read after a blank line, or under an odd type" {
  part = each(
    base64_part("text/plain; name=rates.txt", "\r\n{table_text}"),
    base64_part("application/x-download; name=rates.txt", table_text),
  )

  expect outcome(message(ann, [part])) == ["ann@bank.example EUR/USD 1.08"]
}

test "a sheet whose name and type don't say so is reported if it has a title, or can't be decoded" {
  part = each(
    base64_part("text/plain; name=rates.txt", "Alder Bank\r\n{table_text}"),
    base64_part("text/plain; name=rates.txt", table_text).replace("\n\n", "\n\n*A"),
  )

  [reported] = outcome(message(ann, [part])) else panic("there's one report")
  expect reported.starts_with("message 1 from ann@bank.example, rates.txt: ")
}

test "an attached table of rates is read or reported, however it's labeled and laid out" {
  label = each(
    "text/plain; name=rates.txt",
    "text/x-psv; name=rates.psv",
    "binary/octet-stream; name=rates.dat",
    "application/unknown",
    "application/vnd.ms-excel",
    "image/png; name=rates",
  )

  (above, is_readable) = each(("", true), ("\r\n\n", true), ("Alder Bank\nAs of 9:00\n", false))
  header = each("pair,bid,ask,time", "\"Pair\",\"Bid\",\"Ask\",\"Time\"", "pair , BID , ask , time")
  text = "{above}{header}\r\n{row}\r\n".replace(",", each(",", ";", "\t", "|"))
  wide = text.bytes.flat_map(byte => [byte, 0])
  (bytes, is_marked) = each((copy text.bytes, true), ([u8(0xff), 0xfe] + wide, true), (wide, false))

  [only] = outcome(message(ann, [base64_part(label, bytes)])) else panic("it's read or reported")
  expect (only == "ann@bank.example EUR/USD 1.08") == (is_readable and is_marked)
}

test "sheets that only their headers give away are priced, even to no places" with scenarios {
  tabs = "Time\tASK\tBid\tpair\r\n2027-01-07T10:00:00+01:00\t1.0852\t1.0850\teurusd\r\n"
  bars = "Content-Type: application/x-download; name=rates\n"
    + "Content-Transfer-Encoding: quoted-printable\n\n"
    + "pair|bid|ask|time\nUSD/IDR|15800|15810|2027-01-07T09:05:00Z\n"
  input = mailbox([
    message(alder, [base64_part("text/plain; name=rates.txt", tabs)]),
    message(birch, [bars]),
  ])

  expected = """
    EUR/IDR bid 17143 ask 17158 oldest 2027-01-07T09:00:00Z
      EUR > USD  EUR/USD 1.0850 1.0852  2027-01-07T09:00:00Z  fx@alder.example
      USD > IDR  USD/IDR 15800 15810  2027-01-07T09:05:00Z  rates@birch.example
    IDR/EUR bid 0 ask 1 oldest 2027-01-07T09:00:00Z
      IDR > USD  USD/IDR 15800 15810  2027-01-07T09:05:00Z  rates@birch.example
      USD > EUR  EUR/USD 1.0850 1.0852  2027-01-07T09:00:00Z  fx@alder.example

    """
  with_tool(() => {
    expect run_command("- euridr idr/eur --places 0", input: input)
      == CommandResult { stdout: expected }
  })
}

test "a page that only speaks of rates, or a damaged picture, isn't taken for a sheet" {
  part = each(
    base64_part("text/html; name=news.html", "<p>Each pair has a bid, an ask and a time.</p>"),
    base64_part("text/plain; name=terms.txt", "Terms\nEach pair has a bid, an ask and a time."),
    "Content-Type: image/png; name=logo.png\nContent-Transfer-Encoding: base64\n\ncGF*pc",
  )

  expect outcome(message(ann, [part])).is_empty()
}

test "a workbook is reported, whether its name or its type says what it is" {
  content_type = each(
    "application/octet-stream; name=rates.xlsb",
    "application/vnd.ms-excel",
    "application/vnd.openxmlformats-officedocument.spreadsheetml.sheet",
    "application/vnd.oasis.opendocument.spreadsheet",
  )

  [reported] =
    outcome(message(ann, [base64_part(content_type, "PK")])) else panic("there's one report")
  expect reported.ends_with(workbook)
}

test "mail that Outlook packed into winmail.dat is reported" {
  part = base64_part("application/ms-tnef; name=winmail.dat", [0x78, 0x9f, 0x3e, 0x22])
  [reported] = outcome(message(ann, [part])) else panic("there's one report")
  expect reported.starts_with("message 1 from ann@bank.example, winmail.dat: ")
}

// The forms in which a mail system hides a message's attachments.
table Wrapper | content_type: Str                                | file: Str {
  tnef        | "application/ms-tnef"                            | "winmail.dat"
  other_tnef  | "application/vnd.ms-tnef"                        | "WINMAIL.DAT"
  smime       | "application/pkcs7-mime; smime-type=signed-data" | "smime.p7m"
  old_smime   | "application/x-pkcs7-mime"                       | "rates.csv.p7m"
  pgp         | "application/pgp-encrypted"                      | "rates.csv.pgp"
  gpg         | "application/pgp-encrypted"                      | "rates.csv.gpg"
  outlook     | "application/vnd.ms-outlook"                     | "Rates.msg"
  mailbox     | "application/mbox"                               | "rates.mbox"
}

test "mail whose attachments are hidden is reported, by its name or its type, wherever it is" {
  wrapper = each(Wrapper.all)
  label = each("{wrapper.content_type}", "application/octet-stream; name={wrapper.file}")
  part = base64_part(label, [0x30, 0x82, 0, 1])
  text = each(
    "From: {ann}\n{part}\n",
    message(ann, [part]),
    message(desk, [enclosed(message(ann, [part]))]),
  )

  [reported] = outcome(text) else panic("there's one report")
  expect reported.contains("from ann@bank.example") and reported.contains("packed or encrypted")
}

test "a signature beside a sheet hides nothing, and isn't reported" {
  label = each("application/pkcs7-signature; name=smime.p7s", "application/pgp-signature")
  signed = message(ann, [attached(row), base64_part(label, "x")]).replace("/mixed", "/signed")
  expect outcome(signed) == ["ann@bank.example EUR/USD 1.08"]
}

// The types and names that mail programs give to zip, gzip, 7z and rar files.
table Archive | content_type: Str               | file: Str {
  zip         | "application/zip"               | "rates.zip"
  windows_zip | "application/x-zip-compressed"  | "RATES.ZIP"
  old_zip     | "application/x-zip"             | "rates.csv.zip"
  other_zip   | "application/zip-compressed"    | "rates.zipx"
  gzip        | "application/gzip"              | "rates.csv.gz"
  old_gzip    | "application/x-gzip"            | "rates.gzip"
  other_gzip  | "application/x-gzip-compressed" | "rates.tar.gz"
  gzipped_tar | "application/x-compressed-tar"  | "rates.tgz"
  seven_zip   | "application/x-7z-compressed"   | "rates.7z"
  windows_7z  | "application/x-compressed"      | "Rates.7Z"
  rar         | "application/vnd.rar"           | "rates.rar"
  old_rar     | "Application/X-RAR-Compressed"  | "rates.part1.rar"
  other_rar   | "application/x-rar"             | "RATES.RAR"
}

test "an archive is reported by its name or its type, unopened, and the sheets around it are read" {
  archive = each(Archive.all)
  label = each(
    "{archive.content_type}",
    "{archive.content_type}; name=rates.csv",
    "application/octet-stream; name={archive.file}",
    "text/csv; name={archive.file}",
  )

  // An archive needn't compress its sheet, which can then pass for a plain one.
  stored = "PK\u{3}\u{4}note,pair,bid,ask,time\n,{row.replace("EUR", "CHF")}\n"
  part = base64_part(label, each("PK", stored))
  parts = [attached(row), part, attached(row.replace("EUR", "GBP"))]
  [before, after, reported] = outcome(message(ann, parts)) else panic("two quotes and a report")
  expect before == "ann@bank.example EUR/USD 1.08" and after == "ann@bank.example GBP/USD 1.08"
  expect reported.contains("packed or encrypted")
}

test "an archive is reported when it's the whole message, or is forwarded" {
  part = base64_part("application/zip; name=rates.zip", "PK")
  text = each("From: {ann}\n{part}\n", message(desk, [enclosed(message(ann, [part]))]))
  [reported] = outcome(text) else panic("there's one report")
  expect reported.contains("from ann@bank.example, rates.zip: what's packed or encrypted")
}

test "a zipped update is reported, and the sheet beside it is read" with scenarios {
  zipped = """
    Content-Type: application/zip
    Content-Disposition: attachment; filename="rates.zip"
    Content-Transfer-Encoding: base64

    UEsDBBQAAAAIAAB4J17Whc+fOQAAAD0AAAAJAAAAcmF0ZXMuY3N2K0jMLNJJykzRSSzO1inJzE3l
    Cg120fcKiNQxNDXQMzWEUCY6RgZG5roGhroG5iGGplYGBkAUxQUAUEsBAhQDFAAAAAgAAHgnXtaF
    z585AAAAPQAAAAkAAAAAAAAAAAAAAIABAAAAAHJhdGVzLmNzdlBLBQYAAAAAAQABADcAAABgAAAA
    AAA=
    """
  beside = attached("GBP/USD,1.2700,1.2703,2027-01-07T15:00:00Z")
  input = mailbox([
    rates_from(alder, "09:05", ["USD/JPY,149.51,149.54,09:00:00"]),
    message(alder, [zipped, beside], date: date_at("15:05")),
  ])

  with_tool(() => {
    expect run_command("- USD/JPY GBP/USD --places 4", input: input) == CommandResult {
      exit_code: 3,
      stdout: "USD/JPY bid 149.5100 ask 149.5400 oldest 2027-01-07T09:00:00Z\n"
        + "  USD > JPY  USD/JPY 149.51 149.54  2027-01-07T09:00:00Z  fx@alder.example\n"
        + direct_rate("GBP/USD", "1.2700", "1.2703", "15:00:00"),
      stderr: warning(2, alder, "rates.zip", packed),
    }
  })
}

test "an archive's type outranks every name but a workbook's, and a .dat file may be a sheet"
    with scenarios {
  update = "pair,bid,ask,time\nEUR/USD,1.0950,1.0952,2027-01-07T15:00:00Z\n"
  pound = "pair,bid,ask,time\nGBP/USD,1.2700,1.2703,2027-01-07T15:00:00Z\n"
  parts = [
    base64_part("application/zip; name=update.eml", one_part(alder, date_at("18:00"), update)),
    base64_part("application/zip; name=update.csv", update),
    base64_part("application/zip; name=update.xlsx", update),
    base64_part("application/octet-stream; name=winmail.dat", update),
    base64_part("application/octet-stream; name=more.dat", pound),
  ]

  input = mailbox([alder_morning(), message(alder, parts, date: date_at("18:00"))])
  expected = """
    EUR/GBP bid 0.8541 ask 0.8545 oldest 2027-01-07T09:00:00Z
      EUR > USD  EUR/USD 1.0850 1.0852  2027-01-07T09:00:00Z  fx@alder.example
      USD > GBP  GBP/USD 1.2700 1.2703  2027-01-07T15:00:00Z  fx@alder.example

    """
  with_tool(() => {
    expect run_command("- EUR/GBP --places 4", input: input) == CommandResult {
      exit_code: 3,
      stdout: expected,
      stderr: warning(2, alder, "update.eml", packed)
        + warning(2, alder, "update.csv", packed)
        + warning(2, alder, "update.xlsx", workbook)
        + warning(2, alder, "winmail.dat", packed),
    }
  })
}

test "a document isn't reported for being a zip file inside" {
  label = each(
    "application/vnd.openxmlformats-officedocument.wordprocessingml.document; name=outlook.docx",
    "application/epub+zip; name=outlook.epub",
    "application/pdf; name=rates.zip.pdf",
  )

  expect outcome(message(ann, [base64_part(label, "PK\u{3}\u{4}")])).is_empty()
}
