test parse_weight {
  "12.4000"            => 12.4
  "12.4001"            => 12.5
  "12.47379018"        => 12.5
  "12.399999999999999" => 12.4
  "0.0001"             => 0.1
  "99.9"               => 99.9
  "99.9001"            => none
  "0"                  => none
  "-0.05"              => none
}
