// The text that tells apart those whom a song pays. No two of its outsiders have the same name.

pub fn of_writer(account_id: Str) -> Text { "writer {account_id}" }
pub fn of_outsider(name: Str) -> Text { "outsider {name}" }
