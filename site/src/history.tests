import messages

with Intl = messages.English {}

test "an entry from before there were fixed shares reads as it did" {
  expect describe(Amendment { added: [], removed: [] }) == ["changed the title or the artist"]
}

test "an older entry says no more than was recorded" {
  expect describe(Amendment { added: ["Ed"], removed: [] }) == ["added Ed"]
  share_changes: List<ShareChange> = [
    ShareChange { holder: "Bo", was: 10, now: 15 },
    ShareChange { holder: "Cy", was: 5, now: 5 },
  ]
  expect describe(Amendment { added: [], removed: [], share_changes, is_retitled: false }) == [
    "changed Bo's fixed share from 10.00% to 15.00%",
    "changed the reason or the payment details of Cy's fixed share",
  ]
}

test "a writer whose saved name shows as nothing is still said to be added" {
  expect describe(Amendment { added: ["\u{202e}"], removed: [] }) == ["added "]
}
