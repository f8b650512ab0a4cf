// What an --exclude names: a dealer's quotes, or just those for one pair.
import ./quote { Currency, Pair }

pub type Exclusion { typed: Text, pub readonly dealer: Text, pub readonly pair: Pair? }

pub Exclusion is Shown, FromText {
  misfit = "must be a dealer's address, or an address and a pair, such as fx@bank.example:EUR/USD"

  fn text(self) -> Text { @typed }

  // A sender can put a colon in their address, so it only ends there if a pair follows.
  fn read(text: Str) -> Exclusion? {
    (before, after) = text.cut_last(':')
    pair = Pair.read(after else "")
    dealer = if pair is none { text } else { before }
    if dealer.is_empty() { return none }

    Exclusion { typed: text, dealer: dealer.lower_ascii(), pair }
  }
}

// Whether it names this dealer's quotes for this pair.
pub fn Exclusion.matches(self, dealer: Str, pair: Pair) -> Bool {
  // It never names another dealer's quotes, or those with a currency that its pair doesn't have.
  claim result
    == (dealer == @dealer
      and if @pair is some(named) {
        has_currency(named, pair.base) and has_currency(named, pair.counter)
      })

  if dealer != @dealer { return false }

  named = @pair else return true
  named == pair or (named.base == pair.counter and named.counter == pair.base)
}

spec fn has_currency(pair: Pair, currency: Currency) -> Bool {
  pair.base == currency or pair.counter == currency
}
