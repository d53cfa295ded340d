// What the server saves, and the rules that it follows. Rows are held in memory, and each change is
// synced to a log on disk before the reply is sent.
import server/members
import server/saved_state
import server/store
import ./roles { Role }
import ./song { Song }

// A form shows the message that follows each `where`.
pub type UserName = Text
  where not it.is_blank() and it.char_count() <= 100, "Enter a name of up to 100 characters."

pub data SongIndexes { writer: store.Index<Text> }

pub SongIndexes is store.Indexes<Text, Song> {
  fn add_keys(edit self, _id: Text, song: Song) {
    for writer_id in song.writers { @writer.add(writer_id) }
  }
}

pub type State {
  // By user id. Show these to others, and not email addresses.
  pub names: store.Table<Text, UserName> = store.Table(),
  pub songs: store.Table<Text, Song, store.InMemory, SongIndexes> = store.Table(),  // by id
}

pub State is store.Tables

pub const database = saved_state.Database<State>.new()

// Users sign in with an email address that they've shown is theirs. Their session is in a cookie.
pub const store_options: saved_state.Options = saved_state.Options {
  members: members.Options {
    token_transport: :cookie,
    names: :confirmed_emails,
    // So that an admin who leaves can be removed by another. Any admin can then demote or disable
    // the rest, so say that in your README.
    top_role: Role.admin.rank(),
  },
}

pub State is saved_state.Stored {
  keeps_members = true
  keeps_jobs = true
  staff_role = Role.admin.rank()  // The lowest rank for an export that takes `Staff`.

  // This runs after every change, whichever mutation, job or sign-up made it. If a rule is broken,
  // nothing is saved. Each `proved require` also shows that no mutation can break its rule.
  fn rules(before: State, after: State, edit tx: saved_state.Tx) {
    State { names, songs } = after

    only_own_name = names.all_changes(before.names, (member_id, _, _) => member_id == tx.user_id)
    tx.guard_rule(
      "only an administrator can set someone else's name",
      only_own_name or tx.role >= Role.admin.rank(),
    )

    only_admins = songs.all_changes(before.songs, (_, was, now) => {
      tx.role >= Role.admin.rank() or is_writers_step(was, now)
    })

    kept_admins =
      tx.keeps_rule("only an administrator lists, changes or withdraws a song", only_admins)
    proved require kept_admins

    final_is_fixed = songs.all_old_rows(before.songs, song => song.stage != :final)
    kept_final = tx.keeps_rule("a song whose sheet is final never changes", final_is_fixed)
    proved require kept_final
  }
}

// Writers only move a song between its stages and rounds.
fn is_writers_step(before: Song?, after: Song?) -> Bool {
  (some(was), some(now)) = (before, after) else return false
  now.details == was.details
    and now.writers == was.writers
    and was.stage != :withdrawn
    and now.stage != :withdrawn
}
