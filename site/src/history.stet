// A song's rounds, newest first: why each began, and the sheet that came of it.
import locale
import ../../share/typed_text { isolated }
import ../../src/progress { Round }
import ../../src/song { Amendment, ShareChange }

pub view History(song_id: Str, rounds: List<Round>) {
  <div>
    <h2>"History"</h2>
    <ol class="history">
      for round in rounds.reversed() {
        <li>
          <h3>"Round {round.number} " <small>{locale.moment_date(round.opened_at)}</small></h3>
          <Cause round={round}/>
          if round.has_sheet {
            <a href="/songs/{song_id}/sheets/{round.number}">"See version {round.number}"</a>
          }
        </li>
      }
    </ol>
  </div>
}

pub view Cause(round: Round) {
  opener = isolated(round.opened_by)

  match round.cause {
    :listed => <p>"{opener} listed the song."</p>
    :reinstated => <p>"{opener} reinstated the song."</p>
    :amended(amendment) => for i, deed in describe(amendment) key i { <p>"{opener} {deed}."</p> }
    :called(note) => {
      <p>"{opener} called for another round."</p>
      if not note.is_empty() { <blockquote class="note">{note}</blockquote> }
    }
  }
}

// Gives each kind of change that the edit made. An older entry may not say whether the title or a
// share's reason changed. That's then only known if nothing else explains the entry.
fn describe(amendment: Amendment) -> List<Text> {
  var deeds = List<Text>()
  if describe_writers(amendment) is some(deed) { deeds.push(deed) }
  if amendment.is_retitled else deeds.is_empty() { deeds.push("changed the title or the artist") }
  for change in amendment.share_changes {
    holder = isolated(change.holder)
    if describe_percentage(holder, change) is some(deed) { deeds.push(deed) }
    if change.is_reworded else (change.was == change.now) {
      deeds.push("changed the reason or the payment details of {holder}'s fixed share")
    }
  }

  deeds
}

fn describe_writers(amendment: Amendment) -> Text? {
  (added, removed) = (names_in_words(amendment.added), names_in_words(amendment.removed))
  match (amendment.added.is_empty(), amendment.removed.is_empty()) {
    (true, true) => none
    (false, true) => "added {added}"
    (true, false) => "removed {removed}"
    (false, false) => "added {added}, and removed {removed}"
  }
}

fn names_in_words(names: [Text]) -> Text { locale.list(names.map(name => isolated(name))) }

fn describe_percentage(holder: Str, change: ShareChange) -> Text? {
  match (change.was, change.now) {
    (none, some(now)) => "gave {holder} a fixed share of {now}%"
    (some(was), none) => "removed {holder}'s fixed share of {was}%"
    (some(was), some(now)) if was != now => "changed {holder}'s fixed share from {was}% to {now}%"
    else => none
  }
}
