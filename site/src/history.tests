import messages

with Intl = messages.English {}

test "an entry from before there were fixed shares reads as it did" {
  expect describe(Amendment { added: [], removed: [] }) == "changed the title or the artist"
}
