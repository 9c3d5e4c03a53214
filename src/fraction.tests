fn written(word: Str) -> Text {
  Numeral { exact, .. } = Numeral.parse(word) else return "refused"
  "{exact.top}/{exact.bottom}"
}

test written {
  "50.8"                     => "508/10"
  "-.5"                      => "-5/10"
  "+1.e3"                    => "1000/1"
  "12e-3"                    => "12/1000"
  "0.1000000000000000000001" => "1000000000000000000001/10000000000000000000000"
  "1e-999999999"             => "0/1"
  "0e999999999"              => "0/1"
  "1e999999999"              => "refused"
  "nan"                      => "refused"
}
