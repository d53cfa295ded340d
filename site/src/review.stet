// A song's present sheet, and what a writer can do about it.
import calls
import icons { Icon }
import locale
import widgets/dialog
import ../../share/rounding { percent }
import ../../src/decisions
import ../../src/versions { Line, SplitSheet, Version }
import ./sheet_view { Shares }

pub view Review(sheet: SplitSheet) {
  <div class="card stack review">
    <div class="row">
      <hgroup>
        <h2>"Split sheet, version {sheet.version.round}"</h2>
        <p>"Drawn up from everyone's ratings on {locale.moment_date(sheet.drawn_at)}."</p>
      </hgroup>
      <a class="button end" href="/songs/{sheet.version.song_id}/sheets/{sheet.version.round}">
        <Icon name={icons.file_text}/>"Full sheet"
      </a>
    </div>
    <Shares sheet={sheet}/>
    if sheet.standing is :final {
      <p class="alert success">"Every writer has accepted this version, so it's final."</p>
    } else if sheet.lines.first_where(line => line.is_me) is some(mine) {
      <Choices version={sheet.version} mine={mine}/>
    }
  </div>
}

view Choices(version: Version, mine: Line) {
  live decision = calls.deciding_on(version)
  var is_calling = false

  fn ask_and_accept() {
    // This is the version that the question names, even if the screen moves on behind it.
    seen = copy @decision.seen
    is_sure = await dialog.confirm(
      "Accept version {version.round}, with {percent(mine.hundredths)} for you?",
      detail: "Once every writer has accepted it, it can't be changed.",
      accept: "Accept",
    )
    if is_sure { await Server.decisions.accept(seen) }
  }

  <div class="row with-note">
    if mine.accepted_at is some(moment) {
      <p class="success">
        <Icon name={icons.circle_check}/>
        "You accepted this version on {locale.moment_date(moment)}."
      </p>
    } else {
      <p class="muted">"It's final once every writer has accepted it."</p>
    }
    <button on.click={@is_calling = true}>"Call for another round"</button>
    if mine.accepted_at is none {
      <button class="primary" on.click={await ask_and_accept()}>"Accept this split"</button>
    }
  </div>
  if @is_calling {
    <AnotherRoundDialog seen={@decision.seen} on.close={@is_calling = false}/>
  }
}

view AnotherRoundDialog(seen: calls.Seen<Version>, on.close) {
  <dialog.Dialog aria-label="Another round" on.close={on.close()}>
    <form on.submit={await Server.decisions.call_another_round(seen, form)}>
      <hgroup>
        <h2>"Call for another round?"</h2>
        <p>
          "Version {seen.value.round} and its acceptances will be set aside, and everyone will rate again."
        </p>
      </hgroup>
      <label>
        "A note for the others, if you like"
        <textarea
          name="note"
          rows="3"
          placeholder="Is there a contribution that was overlooked?"
        ></textarea>
      </label>
      <footer>
        <button type="button" on.click={on.close()}>"Cancel"</button>
        <button class="primary">"Start round {seen.value.round + 1}"</button>
      </footer>
    </form>
  </dialog.Dialog>
}
