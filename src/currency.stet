// Currencies, and amounts as people write them.
import messages
import ./ratio { Ratio, is_nearest }

// An amount in a currency's main unit. No currency has more than four decimal places.
pub type Written = FourPlaces where 0 <= it, "can't be negative"
pub type FourPlaces = Decimal(4)

// How much of one currency's main unit is paid for one of another's.
pub type ExchangeRate = TwelvePlaces where 0 < it, "must be more than 0"
pub type TwelvePlaces = Decimal(12)

pub type Places = Int where 0 <= it <= 4
pub type Currency { pub readonly code: Text, pub readonly places: Places }

// ISO 4217's currencies. The library gives any other code two places, which would bring back the
// old function's mistake for a misspelled one.
const known_codes = """
  AED AFN ALL AMD ANG AOA ARS AUD AWG AZN BAM BBD BDT BGN BHD BIF BMD BND BOB BOV BRL BSD BTN BWP
  BYN BZD CAD CDF CHE CHF CHW CLF CLP CNY COP COU CRC CUC CUP CVE CZK DJF DKK DOP DZD EGP ERN ETB
  EUR FJD FKP GBP GEL GHS GIP GMD GNF GTQ GYD HKD HNL HRK HTG HUF IDR ILS INR IQD IRR ISK JMD JOD
  JPY KES KGS KHR KMF KPW KRW KWD KYD KZT LAK LBP LKR LRD LSL LYD MAD MDL MGA MKD MMK MNT MOP MRU
  MUR MVR MWK MXN MXV MYR MZN NAD NGN NIO NOK NPR NZD OMR PAB PEN PGK PHP PKR PLN PYG QAR RON RSD
  RUB RWF SAR SBD SCR SDG SEK SGD SHP SLE SLL SOS SRD SSP STN SVC SYP SZL THB TJS TMT TND TOP TRY
  TTD TWD TZS UAH UGX USD USN UYI UYU UYW UZS VED VES VND VUV WST XAF XCD XCG XOF XPF YER ZAR ZMW
  ZWG ZWL
  """

pub Currency is Shown {
  fn text(self) -> Text { @code }
}

pub Currency is FromText {
  misfit = "must be an ISO 4217 currency code, such as USD"

  fn read(code: Str) -> Currency? {
    if not known_codes.words().has(code) { return none }
    Currency { code, places: Places(messages.decimal_places(code)) }
  }
}

// How many ten-thousandths make the smallest unit.
fn Currency.unit(self) -> Int { 10.pow(4 - @places) }

// How many of the smallest unit make the main one. This doesn't use `unit`, which it checks.
pub spec fn Currency.per_main_unit(self) -> Int {
  match @places {
    0 => 1
    1 => 10
    2 => 100
    3 => 1000
    else => 10_000
  }
}

// Whether `amount` of the smallest unit is worth exactly these ten-thousandths of the main one.
pub spec fn Currency.is_worth(self, amount: Int, ten_thousandths: Int) -> Bool {
  amount * 10_000 == ten_thousandths * @per_main_unit()
}

// Whether `written` is a whole number of the smallest unit.
pub spec fn Currency.is_whole(self, written: FourPlaces) -> Bool {
  written.units * @per_main_unit() % 10_000 == 0
}

// Whether `ratio` takes this currency's smallest units to the other's just as `rate` takes its main
// units to the other's.
pub spec fn Currency.is_same_rate(self, other: Currency, rate: ExchangeRate, ratio: Ratio) -> Bool {
  ratio.numerator * @per_main_unit() * 1_000_000_000_000
    == ratio.denominator * rate.units * other.per_main_unit()
}

// Returns none if `written` has more decimal places than the currency does.
pub fn Currency.smallest_units(self, written: FourPlaces) -> Int? {
  claim never panics
  claim if result is some(amount) { @is_worth(amount, written.units) }
  claim (result is not none) == @is_whole(written)

  if written.units % @unit() == 0 { written.units / @unit() } else { none }
}

// Ten-thousandths hold both real amounts and the old function's hundredths exactly.
pub fn Currency.ten_thousandths(self, amount: Int) -> i128 {
  claim never panics
  claim @is_worth(amount, result)

  i128(amount) * @unit()
}

// Halves go up.
pub fn Currency.nearest_smallest_units(self, ten_thousandths: i128) -> i128 {
  require ten_thousandths >= 0
  claim is_nearest(result, ten_thousandths * @per_main_unit(), 10_000)
  claim 0 <= result <= ten_thousandths

  ten_thousandths.div_round(@unit(), :half_up) else never
}

// The same rate, between the two currencies' smallest units.
pub fn Currency.rate_to(self, other: Currency, rate: ExchangeRate) -> Ratio {
  claim never panics
  claim @is_same_rate(other, rate, result)

  Ratio { numerator: rate.units, denominator: 10.pow(12 + @places - other.places) }
}

pub fn Currency.format(self, amount: i128) -> Text { @format_ten_thousandths(amount * @unit()) }

// Prints the currency's decimal places, and more only if that's needed to lose nothing.
pub fn Currency.format_ten_thousandths(self, count: i128) -> Text {
  (sign, size) = if count < 0 { ("-", -count) } else { ("", count) }
  var fraction = Int(size % 10_000).zero_pad(4)
  while fraction.size > @places and fraction.ends_with("0") { _ = fraction.pop() }
  point = if fraction.is_empty() { "" } else { "." }
  "{sign}{size / 10_000}{point}{fraction}"
}

// The old function counts in hundredths of the main unit, whatever the currency.
const ten_thousandths_per_hundredth = 100

pub fn hundredths_to_ten_thousandths(hundredths: i128) -> i128 {
  hundredths * ten_thousandths_per_hundredth
}

pub fn is_whole_hundredths(written: FourPlaces) -> Bool {
  written.units % ten_thousandths_per_hundredth == 0
}
