// One version of a split sheet, as a document to keep or print.
import icons { Icon }
import locale
import extra/data_table { column }
import ../../share/rounding { percent }
import ../../share/typed_text { isolated }
import ../../src/versions { Line, Standing }
import ./layout { Shell, Typed }
import ./sheet_view { FixedNote, Total, id_of, writer_count }

view SheetScreen(id: Text, round: Int) at "/songs/{id}/sheets/{round}" in Shell {
  live sheet = await Server.versions.one(id, round)

  <title>"{isolated(@sheet.details.title)}, split sheet version {round}"</title>
  <div class="row off-paper">
    <a class="button ghost" href="/songs/{id}"><Icon name={icons.arrow_left}/>"Back to the song"</a>
    <div class="row end">
      if @sheet.standing is :final {
        <a class="button" href="/songs/{id}/split-sheet.csv" rel="external" download="">
          <Icon name={icons.download}/>"Download CSV"
        </a>
      }
      <button class="primary" on.click={Window.print()}><Icon name={icons.printer}/>"Print"</button>
    </div>
  </div>
  <article class="card stack document">
    <hgroup>
      <p class="eyebrow">"Songwriter split sheet · Version {round}"</p>
      <h1><Typed text={@sheet.details.title}/></h1>
      <p>
        if not @sheet.details.artist.is_empty() { <Typed text={@sheet.details.artist}/> " · " }
        "Drawn up on {locale.moment_date(@sheet.drawn_at, :long)}"
      </p>
    </hgroup>
    <StandingNotice standing={@sheet.standing}/>
    <div>
      <Signatures lines={@sheet.lines}/>
      <Total lines={@sheet.lines}/>
    </div>
    <small class="muted">
      if @sheet.lines.any(line => line.fixed is not none) {
        "Fixed shares were promised before anyone rated, and came off the top. A writer who holds one gets it on top of what the ratings gave them, and a holder who isn't a writer neither rates nor accepts. The rest of the song "
      } else {
        "The song "
      }
      "was cut into {writer_count(@sheet)} equal portions, and each writer's private ratings divided one portion among the others. Reference: {id}/{round}."
    </small>
  </article>
  if @sheet.lines.any(line => line.is_me and line.credit.ipi.is_empty()) {
    <p class="off-paper"><a href="/account">"Add your society, IPI number and publisher"</a></p>
  }
}

view StandingNotice(standing: Standing) {
  match standing {
    :final => <p class="alert success">"Final. Every writer has accepted this version."</p>
    :under_review => <p class="alert warning">
      "Not final. Some writers haven't accepted this version."
    </p>
    :void => <p class="alert danger">
      "Void. This version was set aside, and its acceptances count for nothing."
    </p>
  }
}

view Signatures(lines: List<Line>) {
  var query = data_table.Query { page_size: lines.size }
  live columns = [
    column("name", "Writer", cell_class: "wrap"),
    column("credit.society", "Society", cell_class: "wrap"),
    column("credit.ipi", "IPI number"),
    column("credit.publisher", "Publisher", cell_class: "wrap"),
    column("accepted_at", "Accepted"),
    column("hundredths", "Share"),
  ]
  live table =
    data_table.table(lines, line => id_of(line), @columns, @query, on.query: @query = value)

  <data_table.Table table={@table} label="Writers and their shares">
    view cell(line, field) {
      match field {
        "name" => {
          <Typed text={line.name}/>
          <FixedNote line={line}/>
        }
        "accepted_at" => <span class="accepted">{acceptance(line)}</span>
        "hundredths" => <strong class="share">{percent(line.hundredths)}</strong>
        else => <Typed text={@table.cell_text(line, field)}/>
      }
    }
  </data_table.Table>
}

fn acceptance(line: Line) -> Text {
  if line.writer is none { return "Not needed" }
  line.accepted_at.map(moment => locale.moment_date(moment)) else "No"
}
