// crossrate MAILBOX PAIR... [--tolerance-bp N] [--places N] [--search-limit TIME]
//   [--as-of TIME] [--exclude DEALER[:PAIR]]... [--overtaken-after DURATION] [--amount N]
import big
import cli
import io
import system
import tasks
import extra/mbox
import ./amount { Amount }
import ./arbitrage { Tolerance }
import ./book { Book }
import ./exclusion { Exclusion }
import ./fixed { Fixed }
import ./mail { Inbox }
import ./market { Market }
import ./overtaking { Lead }
import ./quote { Pair, Quote }
import ./report
import ./selection { Selection, select }

const default_tolerance_bp = Fixed { units: big.Nat.from_u64(10), places: 0 }
const default_places: Places = 10
const default_search_limit: SearchLimit = 1m

// Derives cross rates from the rate sheets attached to dealers' mail.
// Repeats of any option but --exclude must agree.
data Options {
  mailbox: cli.FileOrDash,  // the day's mail as an mbox file, or - for standard input
  pairs: Pairs,  // the pairs to price, such as EUR/JPY
  tolerance_bp: Agreed<Fixed>,  // how many basis points a loop may gain (10 by default)
  places: Agreed<Places>,  // how many decimal places to round to (10 by default)
  search_limit: Agreed<SearchLimit>,  // how long the search for loops may take (60s by default)
  as_of: Agreed<Moment>,  // ignore quotes that are stamped after this
  exclude: List<Exclusion>,  // set aside a dealer's quotes, or with DEALER:PAIR those for one pair
  overtaken_after: Agreed<Lead>,  // let quotes over this much newer overtake
  amount: Agreed<Amount>,  // say what this much of each pair's first currency comes to
}

Options is cli.Cli {
  mailbox as "MAILBOX",
  pairs as "PAIR",
  tolerance_bp as "--tolerance-bp N",
  as_of as "--as-of TIME",
  exclude as "--exclude DEALER",
  overtaken_after as "--overtaken-after DURATION",
  amount as "--amount N"
}

type Pairs = List<Pair> where it.size > 0
type SearchLimit = Duration where it > 0s
type Places = Int where 0 <= it <= 5_000  // as many digits as a rate on a sheet may have

// If the last of several values won, the order of the options would change the rates.
type Agreed<T: OptionValue> = List<T>
  where it.all(value => value.agrees_with(it[0])), "two different values were given"

trait OptionValue: Equal {
  agrees_with(self, other: Self) -> Bool uses nothing { self == other }
}

Int is OptionValue
Duration is OptionValue
Moment is OptionValue

// 10 and 10.0 agree, though they aren't `==`.
Fixed is OptionValue {
  fn agrees_with(self, other: Fixed) -> Bool { @equals(other) }
}

// The options, with each one's agreed value or else its default.
data Request {
  pairs: List<Pair>,
  tolerance: Tolerance,
  places: Places,
  search_limit: SearchLimit,
  as_of: Moment?,
  exclusions: List<Exclusion>,
  lead: Lead?,
  amount: Amount?,
}

fn Options.request(self) -> Request {
  Request {
    pairs: @pairs,
    tolerance: Tolerance { basis_points: @tolerance_bp.first() else default_tolerance_bp },
    places: @places.first() else default_places,
    search_limit: @search_limit.first() else default_search_limit,
    as_of: @as_of.first(),
    exclusions: @exclude,
    lead: @overtaken_after.first(),
    amount: @amount.first(),
  }
}

table Exit     | code: u8 {
  priced       | 0
  no_rate      | 1
  failed       | 2
  mail_skipped | 3
}

fn read_mailbox(mailbox: cli.FileOrDash, as_of: Moment?) -> Inbox {
  claim if succeeds { result.book.as_of == as_of }

  // Every message is read, to the mailbox's end, whatever was wrong with an earlier one.
  claim if succeeds { last mbox.Reader.next returned none }
  claim if succeeds {
    after mbox.Reader.next returned some(message) { Inbox.add_message(bytes: message.bytes) called }
  }

  // No message's quotes or reports are dropped afterwards.
  claim if succeeds {
    every Inbox.add_message(earlier, _) returned _ {
      earlier.book.received.is_prefix_of(result.book.received)
        and earlier.skipped.is_prefix_of(result.skipped)
    }
  }

  var file = io.reader_or_stdin(mailbox.path()), messages = mbox.Reader.new()
  var inbox = Inbox(as_of)
  messages.max_message_bytes = system.no_limit
  while messages.next(() => file.next()) is some(message) { inbox.add_message(message.bytes) }
  inbox
}

// The search for loops can take exponential time. Until it has finished, no rate is safe to give.
fn screen(quotes: [Quote], tolerance: Tolerance, limit: Duration) -> Market {
  claim if succeeds { result.quotes == quotes and result.tolerance == tolerance }

  tasks.isolated(limits: tasks.Limits { cpu: :total(limit) }, () => Market(quotes, tolerance))
}

fn why_search_stopped(stop: tasks.StopReport, limit: Duration) -> Text {
  if stop.reason is not :cpu { return "the search for loops was stopped: {stop}" }

  "the search for loops took over {limit}; raise --search-limit, or try another --tolerance-bp"
}

// Warns of each exclusion that matches no quote, and returns whether they all match one.
fn check_exclusions(exclusions: [Exclusion], book: Book) -> Bool {
  unmatched = exclusions.filter(exclusion => not book.has_match(exclusion))
  for exclusion in unmatched { warn("--exclude {exclusion} matches no quote that was read") }
  unmatched.is_empty()
}

data Answer { text: Text, has_every_rate: Bool }

fn answer_to(request: Request, selection: Selection, market: Market) -> Answer {
  shows_counts = not request.exclusions.is_empty() or request.lead is not none
  var text = report.heading(request.as_of, selection, shows_counts), has_every_rate = true
  text += report.arbitrage(market.loops)
  for pair in request.pairs {
    if market.price(pair, request.places) is some(priced) {
      text += report.rate(pair, priced, request.amount)
    } else {
      text += report.no_rate(pair, market, selection)
      has_every_rate = false
    }
  }

  Answer { text, has_every_rate }
}

fn warn(message: Str) { Log.line("crossrate: {system.unquoted_line(message)}") }

fn run(options: Options) -> Exit {
  // A rate comes from the mail's quotes and the options that were given, and is printed as it is.
  claim before Market.price(market, _, places) {
    places == (options.places.first() else default_places)
      and market.tolerance.basis_points == (options.tolerance_bp.first() else default_tolerance_bp)
      and last read_mailbox(_, _) returned inbox
      and inbox.book.as_of == options.as_of.first()
      and last Book.quotes(inbox.book) returned standing
      and last select(standing, options.exclude, options.overtaken_after.first()) returned selected
      and market.quotes == selected.remaining
  }

  claim before report.rate(pair, priced, amount) {
    amount == options.amount.first()
      and last Market.price(_, asked, _) returned answer
      and asked == pair
      and answer == priced
  }

  // The treasurer is told that a pair has no rate only if the market has none.
  claim before report.no_rate(pair, _, _) {
    last Market.price(_, asked, _) returned answer and asked == pair and answer is none
  }

  // The treasurer is told of everything that was skipped, however the run ends.
  claim after read_mailbox(_, _) returned inbox {
    every line in inbox.skipped { warn("skipped {line}") called }
  }

  // A misspelled exclusion never gets as far as printing a rate.
  claim before report.rate(_, _, _) {
    last read_mailbox(_, _) returned inbox
      and every exclusion in options.exclude { inbox.book.has_match(exclusion) }
  }

  // A clean exit means that nothing was skipped.
  claim if result is :priced {
    last read_mailbox(_, _) returned inbox and inbox.skipped.is_empty()
  }

  request = options.request()
  inbox = read_mailbox(options.mailbox, request.as_of) catch e {
    warn("can't read the mailbox: {e}")
    return :failed
  }

  for line in inbox.skipped { warn("skipped {line}") }
  if not check_exclusions(request.exclusions, inbox.book) { return :failed }

  selection = select(inbox.book.quotes(), request.exclusions, request.lead)
  market = screen(selection.remaining, request.tolerance, request.search_limit) catch stop {
    warn("no rates: {why_search_stopped(stop, request.search_limit)}")
    return :failed
  }

  Answer { text, has_every_rate } = answer_to(request, selection, market)
  io.with_stdout(add => add(text)) catch e {
    warn("the output is incomplete: {e}")
    return :failed
  }

  if not has_every_rate { return :no_rate }
  if inbox.skipped.is_empty() { :priced } else { :mail_skipped }
}

fn main() -> u8 {
  options = cli.read<Options>("crossrate") catch e { return cli.report(e) }
  run(options).code
}
