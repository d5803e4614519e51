// Saved entries have these words, so keep each of these lines even if new entries are reworded.
expect is_reopening("reopened the deal")
expect shown_entry("holds on “א”, “ב” and “C”") == "holds on “א\u{200e}”, “ב” and “C”\u{200e}"

expect shown_entry("handed the deal to דנה (ד@ה.ו)")
  == "handed the deal to דנה\u{200e} (ד@ה.ו)\u{200e}"

// An earlier release saved no address.
expect shown_entry("handed the deal to דנה כהן") == "handed the deal to דנה כהן\u{200e}"

test "what's written today is read back" {
  expect is_reopening(reopening) and not is_reopening(handover(reopening, "bo@example.com"))
  expect shown_entry(handover("דנה", "ד@ה.ו")).contains("דנה\u{200e}")

  facts = [Fact { id: "1", text: "א" }, Fact { id: "2", text: "ב" }, Fact { id: "3", text: "C" }]
  expect shown_entry(still_holds("Dana", facts)).contains("א\u{200e}")
}
