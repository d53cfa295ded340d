// Signing in, and a user's own account.
import calls { Edit }
import server/backend { Password, Session, User }
import ./access
import ./fixed_share { Holder }
import ./hidden_text { of_name }
import ./namesakes
import ./state { database, State }

pub type UserName = state.UserName

pub fn name_of(db: State, user_id: Str) -> Text { db.names.get(user_id) else "" }

pub fn names_of(db: State, user_ids: [Text]) -> List<Text> { user_ids.map(id => name_of(db, id)) }

pub fn name_of_holder(db: State, holder: Holder) -> Text {
  match holder {
    :writer(id) => name_of(db, id)
    :outsider(outsider) => outsider.name
  }
}

export query my_name(user: User, db: State) -> Text { name_of(db, user.id) }

export mutation rename(user: User, edit db: State, change: Edit<UserName>) -> UserName {
  name = change.over(db.names.get(user.id) else panic("every account has a name"))
  hidden_text.check(of_name(db.names.get(user.id)), of_name(name))
  db.names.put(user.id, name)
  namesakes.check_new_name(db, user.id)
  name
}

export query is_admin(user: User) -> Bool { access.is_admin(user) }

// People could once join by themselves. The page no longer calls this, and it only remains to tell
// a direct request why it's refused.
export mutation join(
  edit _session: Session,
  name: UserName,
  email: Text,
  password: Password,
  code: Text?,
) by anyone {
  safe to repeat

  claim fails and backend.sign_up_with_code never called

  _ = (name, email, password, code)  // These name the request's fields, so they can't be `_`.
  fail calls.forbidden("You need an invitation to join.")
}

export mutation sign_in(edit session: Session, email: Text, password: Password) by anyone {
  safe to repeat

  backend.sign_in(edit session, email, password, database)
}

export mutation change_password(
  edit session: Session,
  user: User,
  old_password: Password,
  new_password: Password,
) {
  backend.change_password(edit session, user, old_password, new_password, database, (_, _) => {})
}
