import ./samples { currency_of }

test "each currency has ISO 4217's decimal places" {
  with_places = [0, 1, 3, 4].map(places => {
    known_codes.words().filter(code => currency_of(code).places == places).join(" ")
  })

  expect with_places == [
    "BIF CLP DJF GNF ISK JPY KMF KRW PYG RWF UGX UYI VND VUV XAF XOF XPF",
    "",
    "BHD IQD JOD KWD LYD OMR TND",
    "CLF UYW",
  ]
}

test "an unknown code isn't given two places" {
  expect Currency.read(each("JYP", "jpy", "", "USD USN", "XAU")) is none
}

test "an amount has to be a whole number of the smallest unit" {
  expect currency_of("JPY").smallest_units(1500) == 1500
  expect currency_of("JPY").smallest_units(1500.5) is none
  expect currency_of("USD").smallest_units(1.234) is none
  expect currency_of("KWD").smallest_units(1.234) == 1234
  expect currency_of("USD").smallest_units(-1.234) is none
  expect currency_of("KWD").smallest_units(-1.234) == -1234
}

test "the old function's hundredths are the same in every currency" {
  expect hundredths_to_ten_thousandths(261_397) == 26_139_700
  expect is_whole_hundredths(2613.97) and not is_whole_hundredths(each(2613.975, 0.0001))
}

test "a rate allows for both currencies' places" {
  expect currency_of("USD").rate_to(currency_of("JPY"), 149.37).times(1000) == 1494
  expect currency_of("JPY").rate_to(currency_of("KWD"), 0.002061).times(1000) == 2061
  expect currency_of("KWD").rate_to(currency_of("USD"), 3.25).times(1000) == 325
}

test "printing loses nothing" {
  expect currency_of("JPY").format(1500) == "1500"
  expect currency_of("USD").format(-5) == "-0.05"
  expect currency_of("KWD").format(1200) == "1.200"
  expect currency_of("JPY").format_ten_thousandths(-3700) == "-0.37"
}

test "a printed amount reads back" (amount: u32) {
  money = currency_of(each("JPY", "USD", "KWD", "CLF"))
  written = FourPlaces.read(money.format(amount)) else panic("it's a number")
  expect money.smallest_units(written) == Int(amount)
}
