test shown {
  ""                    => ""
  "Dana Okafor"         => "Dana Okafor"
  "Zoë 李\nsaid 👩‍💼"     => "Zoë 李\nsaid 👩‍💼"
  "Ann\u{202e}"         => "Ann"
  "\u{2069}\u{202e}geM" => "geM"
  "נבחר"                => "נבחר\u{200e}"
  "Ann\u{200f}"         => "Ann\u{200f}\u{200e}"
}

test "ordinary accents are all drawn" {
  text = each("Nguye\u{302}\u{303}n", "น้ำผึ้ง", "བསྒྲུབས", "श्रीमती", "1\u{fe0f}\u{20e3}")
  expect shown(text) == text
}

expect shown("a{"\u{301}".repeat(50)}e\u{301}") == "a{"\u{301}".repeat(4)}e\u{301}"
