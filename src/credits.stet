// What a collecting society needs in order to pay a writer. It's shown beside their name on sheets.
import calls { Edit }
import server/backend { User }
import ./hidden_text { of_credit }
import ./state { State }

pub type Organization = Text where it.char_count() <= 100, "Keep this to 100 characters."

// Societies often leave out the leading zeros of the 11 digits.
pub type IpiNumber = Text
  where it.is_empty() or (9 <= it.size <= 11 and it.bytes.all(byte => byte.is_digit())),
    "An IPI number has 9 to 11 digits."

// A field that hasn't been given is empty.
pub data Credit { society: Organization = "", ipi: IpiNumber = "", publisher: Organization = "" }

pub fn credit_of(db: State, writer: Str) -> Credit {
  db.profiles.get(writer)?.credit else Credit {}
}

export query mine(user: User, db: State) -> Credit { credit_of(db, user.id) }

export mutation update(user: User, edit db: State, change: Edit<Credit>) -> Credit {
  credit = change.over(credit_of(db, user.id))
  hidden_text.check(of_credit(credit_of(db, user.id)), of_credit(credit))
  db.profiles.put(user.id, state.Profile { credit })
  credit
}
