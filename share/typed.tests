test shown {
  ""                    => ""
  "Dana Okafor"         => "Dana Okafor"
  "Zoë 李\nsaid 👩‍💼"     => "Zoë 李\nsaid 👩‍💼"
  "Ann\u{202e}"         => "Ann"
  "\u{2069}\u{202e}geM" => "geM"
  "נבחר"                => "נבחר\u{200e}"
  "Ann\u{200f}"         => "Ann\u{200f}\u{200e}"
}

expect shown_entry("holds on “א”, “ב” and “C”") == "holds on “א\u{200e}”, “ב” and “C”\u{200e}"
