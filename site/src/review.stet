// A song's present sheet, and what a writer can do about it.
import locale
import ../../src/versions { SplitSheet }
import ./sheet_view { Shares }

pub view Review(sheet: SplitSheet) {
  <div class="card stack review">
    <hgroup>
      <h2>"Split sheet, version {sheet.version.round}"</h2>
      <p>"Drawn up from everyone's ratings on {locale.moment_date(sheet.drawn_at)}."</p>
    </hgroup>
    <Shares sheet={sheet}/>
  </div>
}
