// A split sheet's shares, as a picture and a table.
import extra/data_table { column }
import ../../share/holder_ids
import ../../share/rounding { percent }
import ../../src/versions { Line, SplitSheet }
import ./charts { Record, writer_hue }
import ./layout { Typed }

pub view Shares(sheet: SplitSheet) {
  live mine = sheet.lines.first_where(line => line.is_me)

  <div class="shares">
    <Record
      shares={sheet.lines.map(line => line.hundredths)}
      figure={if @mine is some(line) { percent(line.hundredths) } else { "{writer_count(sheet)}" }}
      caption={if @mine is none { "writers" } else { "your share" }}
    />
    <div>
      <ShareTable lines={sheet.lines}/>
      <Total lines={sheet.lines}/>
    </div>
  </div>
}

pub fn writer_count(sheet: SplitSheet) -> Int { sheet.lines.count(line => line.writer is not none) }

pub fn id_of(line: Line) -> Text {
  if line.writer is some(id) { holder_ids.of_writer(id) } else { holder_ids.of_outsider(line.name) }
}

// Goes under a holder's name.
pub view FixedNote(line: Line) {
  part = line.fixed else return

  <small class="byline fixed-note">
    if line.writer is none {
      "Outsider, with a fixed share of "
    } else {
      "Includes a fixed share of "
    }
    "{percent(part.hundredths)}: " <Typed text={part.reason}/>
  </small>
}

pub view Total(lines: List<Line>) {
  <p class="total">
    <span>"Total"</span> <strong>{percent(lines.sum(line => line.hundredths))}</strong>
  </p>
}

view ShareTable(lines: List<Line>) {
  var query = data_table.Query { page_size: lines.size }  // A sheet is always on one page.
  live columns = [
    column("name", "Writer", cell_class: "wrap"),
    column("change", "Change", hidden: lines.all(line => line.change is none)),
    column("hundredths", "Share"),
  ]
  live table =
    data_table.table(lines, line => id_of(line), @columns, @query, on.query: @query = value)

  <data_table.Table table={@table} label="Shares" cards={false}>
    view cell(line, field) {
      match field {
        "name" => {
          place = lines.find_where(other => id_of(other) == id_of(line)) else return
          <span class="swatched" style.--hue="{writer_hue(place)}"><Typed text={line.name}/></span>
          <FixedNote line={line}/>
        }
        "change" => <span class="muted change">{change_text(line.change)}</span>
        else => <strong class="share">{percent(line.hundredths)}</strong>
      }
    }
  </data_table.Table>
}

fn change_text(change: Int?) -> Text {
  match change {
    none => "New"
    some(0) => "Same"
    some(gain) if gain > 0 => "+{percent(gain)}"
    some(loss) => "−{percent(-loss)}"
  }
}
