import test_server { TestRequest, TestResponse }
import test_tabs { css, open_tab }

// No scene can save ratings without a time, so this replies as the server does for earlier ones.
type EarlierSong {}

const half_rated = `
  {
    "id": "s", "details": {"title": "Tin Roof", "artist": ""}, "round": 1, "stage": "rating",
    "last_activity": "2020-03-06T09:00:00Z",
    "writers": [
      {"id": "a", "name": "Ann", "is_me": false, "is_done": true},
      {"id": "b", "name": "Bo", "is_me": false, "is_done": true, "done_at": "2020-03-06T09:00:00Z"},
      {"id": "c", "name": "Cy", "is_me": false, "is_done": false},
      {"id": "d", "name": "Di", "is_me": false, "is_done": false}
    ],
    "promises": [], "pool": 10000, "history": [], "may_manage": true
  }
  `

EarlierSong is Server {
  fn handle(edit self, request: TestRequest) -> TestResponse? {
    body = match request.path.cut('?').0 {
      "/_calls/account/my_name" => `"Admin"`
      "/_calls/account/is_admin" => "true"
      "/_calls/progress/of_song" => half_rated
      "/_calls/ratings/mine" => "null"
      else => return none
    }

    TestResponse { status: 200, body, headers: [("content-type", "application/json")] }
  }
}

test "ratings from before their times were kept just say Rated"
    with test_tabs, Server = EarlierSong {} {
  tab = open_tab("/songs/s")
  expect tab.texts(css(".writers li:first-child .standing")) == ["Rated"]
  expect tab.count(css(".writers time")) == 1
  expect tab.attribute(css(".writers li:nth-child(2) time"), "datetime")
    == "2020-03-06T09:00:00.000Z"
}
