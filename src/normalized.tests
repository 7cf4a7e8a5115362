// names.tests tries these comparisons on all of Unicode too.

test is_same_postcode {
  "sw1a1aa", "SW1A 1AA"  => true
  "00-950", "00950"      => true
  "SW1A 1AB", "SW1A 1AA" => false
  "", "SW1A 1AA"         => false
}
