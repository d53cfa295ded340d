import tasks
import test_tabs { BrowserTab, css }
import server/scenarios { anonymous, becomes_true, kill, start, wait }
import ./band { Band, player, production, sample }
import ./fixed_share { FixedShare }
import ./main { play }

with scenarios

test "a writer's ratings are saved, and they can change them" {
  play(() => {
    band = Band()
    id = band.list_song()
    expect band.ann.points(id) == [50, 50, 50]
    band.ann.rate(id, [10, 0, 100])
    band.ann.rate(id, [10, 20, 100])
    expect band.ann.points(id) == [10, 20, 100] and band.bo.points(id) == [50, 50, 50]
  })
}

test "ratings have to cover each cowriter once, leave out the rater, and give something" {
  play(() => {
    band = Band()
    id = band.list_song()
    [ann, bo, cy, di] = band.ids() else never
    lineups: List<List<Text>> = [[ann, bo, cy, di], [ann, bo, cy], [bo, cy], [bo, cy, di, di], []]
    for rated in lineups {
      given = rated.map(writer => Rating { writer, points: 9 })
      sending = Server.ratings.send(id, 1, 0, Edit.of(band.ann.form(id).ratings, given))
      expect band.ann.client.send(sending) fails e
        and e.message == "Rate each of your cowriters once, and not yourself."
    }

    expect band.ann.rate(id, [0, 0, 0]) fails e
      and e.message == "Give at least one cowriter more than 0."
  })
}

test "only a song's writers can rate, and only in the round that's open" {
  play(() => {
    band = Band()
    id = band.list_song()
    sending = band.ann.rating(id, [1, 2, 3])
    expect band.admin.send(sending) fails e and e.message == "Only this song's writers can do that."
    expect player("mal").client.send(sending) fails e and e.kind is :not_found
    expect anonymous().send(sending) fails e and e.kind is :signed_out

    given = band.ann.form(id).ratings
    expect band.ann.client.send(Server.ratings.send(id, 2, 0, Edit.of(given, given))) fails e
      and e.message == "That round has closed, so these ratings weren't saved."
  })
}

test "ratings that arrive late don't replace newer ones" {
  play(() => {
    band = Band()
    id = band.list_song()
    delayed = band.ann.rating(id, [1, 2, 3])
    band.ann.rate(id, [7, 8, 9])
    expect band.ann.client.send(delayed) fails e and e.code == "changed_elsewhere"
    expect band.ann.points(id) == [7, 8, 9]
  })
}

test "late ratings don't replace newer ones that left the numbers as they were" {
  play(() => {
    band = Band()
    id = band.list_song()
    delayed = band.ann.rating(id, [100, 0, 0])
    if each(false, true) { band.ann.rate(id, [20, 20, 60]) }
    band.ann.rate(id, [50, 50, 50])
    expect band.ann.client.send(delayed) fails e and e.code == "changed_elsewhere"
    expect shares_once_others_rate(band, id) == [2500, 2500, 2500, 2500]
  })
}

test "of two forms that a writer sends at the same moment, just one is taken" {
  play(() => {
    band = Band()
    id = band.list_song()
    sendings = [band.ann.rating(id, [50, 50, 50]), band.ann.rating(id, [100, 0, 0])]
    worked = simulate(only: [], () => {
      tasks.map_index(2, i => band.ann.client.post_call(sendings[i]).status() == 200)
    })

    expect worked[0] != worked[1]
    expect band.ann.points(id) == if worked[0] { [50, 50, 50] } else { [100, 0, 0] }
  })
}

fn shares_once_others_rate(band: Band, id: Str) -> List<Int> {
  for member in band.players()[1..] { member.rate(id, [50, 50, 50]) }
  band.shares(id, band.progress(id).round)
}

// ## Through the page

test "a writer sees what their ratings give away, and then whom the song waits for" with test_tabs {
  play(() => {
    band = Band()
    id = band.list_song()
    tab = band.bo.client.open_tab("/songs/{id}")
    expect tab.texts(css(".rating .swatched")) == ["Ann", "Cy", "Di"]
    tab.type("Rate Ann", "80")
    tab.type("Points for Cy", "40")
    tab.type("Points for Di", "0")
    expect tab.texts(css(".gives"))
      == ["You give 16.67% of the song", "You give 8.33% of the song", "You give 0.00% of the song"]

    tab.click("Send my ratings")
    expect band.bo.points(id) == [80, 40, 0]
    expect tab.texts(css(".writers .status")) == ["Waiting", "Rated", "Waiting", "Waiting"]
    band.ann.rate(id, [1, 1, 1])
    expect becomes_true(10s, () => tab.has_text(css("main"), "Waiting for Cy and Di to rate."))

    tab.type("Rate Di", "5")
    tab.click("Update my ratings")
    expect band.bo.points(id) == [80, 40, 5]
  })
}

test "what a writer gives each cowriter can be read on a phone, and leaves room for the sliders"
    with test_tabs {
  play(() => {
    band = Band()
    tab = open_form(band, band.list_song())
    width = each(390, 900, 1100)
    tab.resize(width, 800)
    fill_in(tab, [60, 30, 10])
    expect tab.texts(css(".gives"))
      == ["You give 15.00% of the song", "You give 7.50% of the song", "You give 2.50% of the song"]
    expect not tab.overflows_horizontally(css("html, .rating, .gives"))
    expect tab.bounding_boxes(css(".rating [type=range]")).all(slider => slider.width >= 100.0)

    beside = tab.bounding_boxes(css(".rating :is(.swatched, input)"))
    for line in tab.bounding_boxes(css(".gives")) {
      expect line.x >= 0.0 and line.x + line.width <= F64(width)
      expect not beside.any(box => box.overlaps(line))
    }
  })
}

test "a writer sees the fixed shares, and what they give is still of the whole song"
    with test_tabs {
  play(() => {
    band = Band()
    id = band.list_song(fixed: [sample(20)])
    tab = open_form(band, id)
    fill_in(tab, [50, 30, 20])
    expect tab.texts(css(".gives"))
      == ["10.00", "6.00", "4.00"].map(it => "You give {it}% of the song")
    expect tab.has_text(css("form"), "one of 4 equal portions of the 80.00% that's left.")
    for screen in [tab, band.admin.open_tab("/songs/{id}", browser: "office")] {
      expect screen.has_text(css(".fixed-share-list li"), "Harbor Music")
      expect screen.texts(css(".fixed-share-list :is(small, strong)"))
        == ["Sample", "20.00%", "80.00%"]
    }

    band.amend(id, fixed: [])
    expect becomes_true(10s, () => tab.count(css(".fixed-share-list")) == 0)
  })
}

test "the longest fixed shares can be read on a phone" with test_tabs {
  play(() => {
    band = Band()
    longest = FixedShare { ..sample(15, name: "M".repeat(100)), reason: "W".repeat(200) }
    tab = open_form(band, band.list_song(fixed: [longest, production(band.bo.id, 10)]))
    tab.resize(390, 800)
    expect tab.has_text(css(".fixed-share-list li:last-child"), "Bo")
    expect tab.texts(css(".fixed-share-list strong")) == ["15.00%", "10.00%", "75.00%"]
    expect not tab.overflows_horizontally(
      css("html, .fixed-share-list, .fixed-share-list :is(li, div, small)")
    )
  })
}

test "equal ratings can be sent without touching the form" with test_tabs {
  play(() => {
    band = Band()
    id = band.list_song()
    band.ann.client.open_tab("/songs/{id}").click("Send my ratings")
    office = band.admin.open_tab("/songs/{id}")
    expect office.texts(css(".writers .status")) == ["Rated", "Waiting", "Waiting", "Waiting"]
    expect office.count(css(".rating")) == 0
  })
}

test "a rating that's out of range is explained, and so are ratings that are all 0" with test_tabs {
  play(() => {
    band = Band()
    tab = band.ann.client.open_tab("/songs/{band.list_song()}")
    tab.type("Points for Bo", "101")
    tab.click("Send my ratings")
    expect tab.is_visible("Enter a whole number from 0 to 100.")

    for name in ["Bo", "Cy", "Di"] { tab.type("Points for {name}", "0") }
    tab.click("Send my ratings")
    expect tab.is_visible("Give at least one cowriter more than 0.")
  })
}

test "a form that's half filled in when a writer is replaced moves to the new round"
    with test_tabs {
  play(() => {
    (band, ed) = (Band(), player("Ed"))
    id = band.list_song()
    tab = band.ann.client.open_tab("/songs/{id}")
    tab.type("Points for Di", "99")
    band.amend(id, writers: band.ids()[..3] + [ed.id])
    expect becomes_true(10s, () => tab.texts(css(".rating .swatched")) == ["Bo", "Cy", "Ed"])

    tab.type("Rate Bo", "20")
    tab.click("Send my ratings")
    expect band.ann.points(id) == [20, 50, 50] and band.done(id) == ["Ann"]
  })
}

// ## Ann's form, open in two places

const cowriters: List<Text> = ["Bo", "Cy", "Di"]

fn open_form(band: Band, id: Str) -> BrowserTab { band.ann.client.open_tab("/songs/{id}") }

fn fill_in(tab: BrowserTab, points: [Int]) {
  for i, given in points { tab.type("Points for {cowriters[i]}", "{given}") }
}

fn points_in(tab: BrowserTab) -> List<Int> {
  cowriters.map(name => tab.value("Points for {name}").to_int() else panic("not a number"))
}

// With no points, it sends the form untouched. The wait lets her other tabs hear of it.
fn send_from(tab: BrowserTab, points: [Int] = []) {
  fill_in(tab, points)
  tab.click(css("form.card footer button"))
  wait(2s)
}

fn is_refused(tab: BrowserTab) -> Bool { tab.screen().contains("and try again.") }

test "a form is refused once its writer has sent another untouched" with test_tabs {
  play(() => {
    band = Band()
    id = band.list_song()
    (first, second) = (open_form(band, id), open_form(band, id))
    send_from(second)
    send_from(first, [100, 0, 0])
    expect is_refused(first)
    expect shares_once_others_rate(band, id) == [2500, 2500, 2500, 2500]
  })
}

test "a form is refused once its writer has changed their ratings and changed them back"
    with test_tabs {
  play(() => {
    band = Band()
    id = band.list_song()
    band.ann.rate(id, [60, 30, 10])
    (first, second) = (open_form(band, id), open_form(band, id))
    send_from(second, [20, 20, 60])
    send_from(second, [60, 30, 10])
    send_from(first, [100, 0, 0])
    expect is_refused(first)
    expect shares_once_others_rate(band, id) == [2500, 3167, 2417, 1916]
  })
}

test "a form in a later round is refused after a restart too, and works once it's reloaded"
    with test_tabs {
  play(() => {
    band = Band()
    id = band.list_song()
    band.ann.rate(id, [60, 30, 10])
    _ = shares_once_others_rate(band, id)
    band.bo.call_another_round(id, 1)
    (first, second) = (open_form(band, id), open_form(band, id))
    send_from(second)
    kill()
    start([])
    send_from(first, [100, 0, 0])
    expect is_refused(first)

    first.reload()
    expect points_in(first) == [60, 30, 10]
    send_from(first, [100, 0, 0])
    expect shares_once_others_rate(band, id) == [2500, 4167, 1667, 1666]
  })
}

test "neither cowriters' ratings nor its own put a form out of date" with test_tabs {
  play(() => {
    band = Band()
    id = band.list_song()
    tab = open_form(band, id)
    for member in [band.bo, band.cy] { member.rate(id, [50, 50, 50]) }
    wait(2s)
    send_from(tab, [60, 30, 10])
    expect band.ann.points(id) == [60, 30, 10]
    send_from(tab, [20, 20, 60])
    band.di.rate(id, [50, 50, 50])
    expect band.shares(id, 1) == [2500, 2167, 2167, 3166]
  })
}

test "a request that's held up is refused once her phone has sent the form untouched"
    with test_tabs {
  play(() => {
    band = Band()
    id = band.list_song()
    laptop = open_form(band, id)
    fill_in(laptop, [100, 0, 0])
    laptop.set_network(:late_request(5s))
    laptop.click("Send my ratings")
    send_from(band.ann.client.open_tab("/songs/{id}", browser: "phone"))
    wait(10s)
    expect is_refused(laptop)
    expect shares_once_others_rate(band, id) == [2500, 2500, 2500, 2500]
  })
}

test "a form stays out of date through a press that didn't get as far as saying so" with test_tabs {
  play(() => {
    band = Band()
    id = band.list_song()
    (first, second) = (open_form(band, id), open_form(band, id))
    send_from(second)
    if each(true, false) {
      send_from(first, [101])
    } else {
      first.set_network(:offline)
      send_from(first, [99])
      wait(1m)
      first.set_network(:ok)
      wait(10s)
    }

    send_from(first, [100, 0, 0])
    expect is_refused(first) and band.ann.points(id) == [50, 50, 50]
  })
}

test "a form whose every reply was lost is told that it saved, and can then go on" with test_tabs {
  play(() => {
    band = Band()
    id = band.list_song()
    tab = open_form(band, id)
    tab.set_network(:lost_reply(1000))
    send_from(tab)
    wait(1m)
    tab.set_network(:ok)
    send_from(tab, [60, 30, 10])
    expect tab.has_text(css("form"), "Your earlier try was saved")
    send_from(tab)
    expect band.ann.points(id) == [60, 30, 10]
  })
}

type Device = Int where 0 <= it < 2

// There are few, so that the same numbers often come round again.
table Entry | points: List<Int> {
  untouched | []
  even      | [50, 50, 50]
  uneven    | [60, 30, 10]
  one_field | [100]
}

type Use =
  | begin(Device, Entry)
  | send(Device, Entry)
  | send_and_lose_reply(Device, Entry)
  | go_offline(Device)  // until it has next been sent or reloaded, so it hears of no change
  | reload(Device)
  | cowriter_rates

type Uses = [Use; 12]

test "a form is refused just when its writer has saved elsewhere, and only once" (uses: Uses)
    with test_tabs {
  set_time_limit(5m)
  use_two_forms(uses)
}

test "a form that was overtaken is refused once, whatever it had typed or heard" with test_tabs {
  set_time_limit(5m)
  use_two_forms([
    :begin(0, each(Entry.untouched, Entry.one_field)),
    each(Use.cowriter_rates, Use.go_offline(0)),
    :send(1, each(Entry.untouched, Entry.uneven)),
    :send(0, :one_field),
    :send_and_lose_reply(0, :one_field),
    :send(0, :even),
  ])
}

fn use_two_forms(uses: [Use]) {
  play(() => {
    band = Band()
    id = band.list_song()
    tabs = ["laptop", "phone"].map(name => band.ann.client.open_tab("/songs/{id}", browser: name))
    var saved: List<Int> = [50, 50, 50], is_out_of_date = [false, false]
    for use in uses {
      match use {
        :begin(device, entry) => fill_in(tabs[device], entry.points)
        :send(device, entry) | :send_and_lose_reply(device, entry) => {
          (tab, is_taken) = (tabs[device], not is_out_of_date[device])
          keep_own_numbers(tab)
          fill_in(tab, entry.points)
          if is_taken {
            saved = points_in(tab)
            is_out_of_date = [true, true]
            if use is :send_and_lose_reply(_, _) { tab.set_network(:lost_reply(1)) }
          }

          send_from(tab)
          tab.set_network(:ok)
          wait(10s)
          expect is_refused(tab) != is_taken
          is_out_of_date[device] = false
        }
        :go_offline(device) => tabs[device].set_network(:offline)
        :reload(device) => {
          tabs[device].set_network(:ok)
          tabs[device].reload()
          is_out_of_date[device] = false
        }
        :cowriter_rates => {
          band.bo.rate(id, [1, 2, 3])
          wait(2s)
        }
      }

      expect band.ann.points(id) == saved
    }
  })
}

// A form that was refused asks about each number that was changed in both places.
fn keep_own_numbers(tab: BrowserTab) {
  for row in 1..=cowriters.size {
    button = css(".rating:nth-of-type({row}) button", text: "Keep mine")
    if tab.is_visible(button) { tab.click(button) }
  }
}
