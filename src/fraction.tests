import sim

fn written(word: Str) -> Text {
  Numeral { exact, .. } = Numeral.parse(word) else return "refused"
  "{exact.top}/{exact.bottom}"
}

test written {
  "50.8"                     => "508/10"
  "-.5"                      => "-5/10"
  "+1.e3"                    => "1000/1"
  "12e-3"                    => "12/1000"
  "0.1000000000000000000001" => "1000000000000000000001/10000000000000000000000"
  "1e-999999999"             => "refused"
  "0e999999999"              => "0/1"
  "1e999999999"              => "refused"
  "nan"                      => "refused"
}

test "a number is read as it's written, or refused near the floats' limits" (_run: u32) {
  (digits, exponent) = (Sim.below(1999) - 999, sim.one_of([0, 310, -325]) + Sim.below(41) - 20)
  zeros = "0".repeat(exponent.abs())
  word = "{digits}e{exponent}"
  expected = if digits == 0 {
    "0/1"
  } else if exponent < 0 {
    "{digits}/1{zeros}"
  } else {
    "{digits}{zeros}/1"
  }

  if digits != 0 and not (-323 <= exponent <= 305) and written(word) == "refused" { return }
  expect (word, written(word)) == (word, expected)
}

fn root(word: Str) -> Text {
  number = Numeral.parse(word) else panic("it's a number")
  number.exact.fourth_root(2).to_fixed(4)
}

// The fourth power of 0.125 is 0.000244140625.
test root {
  "0"                            => "0.0000"
  "81"                           => "3.0000"
  "2"                            => "1.1900"
  "0.000244140625"               => "0.1300"
  "0.00024414062499999999999999" => "0.1200"
  "1e80"                         => "100000000000000000000.0000"
}
