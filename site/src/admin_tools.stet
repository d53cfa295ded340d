// An administrator's buttons on a song's screen.
import calls
import icons { Icon }
import widgets/dialog
import widgets/toasts
import ../../share/typed_text { isolated }
import ../../src/manage { Position }
import ../../src/progress { Progress }

pub view AdminTools(song: Progress) {
  live decision =
    calls.deciding_on(Position { song_id: song.id, round: song.round, stage: song.stage })

  fn remind() {
    count = await Server.manage.remind(song.id)
    toasts.show("A reminder is on its way to {count.with_noun("writer", "writers")}.")
  }

  fn ask_and_withdraw() {
    is_sure = await dialog.confirm(
      "Withdraw “{isolated(song.details.title)}”?",
      detail: "This round ends. If you reinstate the song, everyone rates again.",
      accept: "Withdraw the song",
      is_destructive: true,
    )
    if is_sure { await Server.manage.withdraw(@decision.seen) }
  }

  <div class="row">
    if song.stage is :withdrawn {
      <button on.click={await Server.manage.reinstate(@decision.seen)}>"Reinstate"</button>
    } else {
      <button class="ghost" on.click={await remind()}><Icon name={icons.bell}/>"Remind"</button>
      <a class="button ghost" href="/songs/{song.id}/edit"><Icon name={icons.pencil}/>"Edit"</a>
      <button class="ghost" on.click={await ask_and_withdraw()}>
        <Icon name={icons.archive}/>"Withdraw"
      </button>
    }
  </div>
}
