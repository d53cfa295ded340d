// A final sheet as a spreadsheet, to send to a publisher or a collecting society.
import csv
import error
import server/backend { User }
import server/http { Request }
import server/sheets
import server/verbs { Verbs }
import ../share/rounding { percent }
import ./access
import ./state { database, State }
import ./versions { SplitSheet }

pub fn add_route(edit router: backend.Router) {
  router.read("GET /songs/:id/split-sheet.csv", (user: User, request: Request, id: Text) => {
    database.read(request, db => {
      sheet = error.found(final_sheet(db, user, id))
      sheets.download("{sheet.details.title} split sheet.csv", rows(sheet))
    })
  })
}

// A file can't say that it was later set aside, so there's none of a sheet that isn't final.
pub fn final_sheet(db: State, user: User, id: Str) -> SplitSheet? {
  claim if result is some(sheet) {
    access.may_see(db, user, id)
      and sheet.standing is :final
      and sheet.shows(db, user, id, sheet.version.round)
  }

  claim if db.is_valid() and access.may_see(db, user, id) and db.songs.row(id)?.stage == :final {
    result is some(sheet) and sheet.is_agreed(db)
  }

  song = access.song(db, user, id) catch _ { return none }
  if song.stage is :final { versions.find(db, user, id, song, song.round) } else { none }
}

fn rows(sheet: SplitSheet) -> csv.Writer {
  proved require sheet.standing is :final

  // A society pays by the IPI number, so that column is :general, which never marks plain digits.
  var file = csv.Writer.for_people(',', [
    :words, :words, :words, :words, :general, :words, :general, :general, :general, :words,
  ])
  file.write_row([
    "Title", "Artist", "Writer", "Society", "IPI", "Publisher", "Share", "Accepted", "Fixed share",
    "Reason",
  ])
  for line in sheet.lines {
    accepted = if line.writer is none {
      ""
    } else {
      "{line.accepted_at else panic("every writer has accepted a final sheet")}"
    }

    cells: List<Text> = [
      sheet.details.title,
      sheet.details.artist,
      line.name,
      line.credit.society,
      line.credit.ipi,
      line.credit.publisher,
      percent(line.hundredths),
      accepted,
      line.fixed.map(part => percent(part.hundredths)) else "",
      line.fixed?.reason else "",
    ]
    file.write_row(cells)
  }

  file
}
