test "ordinary text is left as it is, and a saved line break becomes a space" {
  text = each("Zoë Li", "李娜", "Di \u{1f469}\u{200d}\u{1f3a4}", "")
  expect isolated(text) == text
  expect isolated("Tin\nRoof\u{0}\u{202e}") == "Tin Roof"
}

test "right-to-left text is isolated, and can't close or outlast its marks" {
  text = each("שרה", "علی\u{200c}رضا", "Di\u{200f}", "Di\u{61c}", "١٢", "\u{1e900}")
  expect isolated("\u{2069}{text}\u{2067}\u{202e}") == "\u{2068}{text}\u{2069}"
}
