// In a scene the page and the server share one clock, so this test has a fake server instead.
import test_server { TestRequest, TestResponse }
import test_tabs { css, open_tab, wait }

// Its clock says noon, three hours ahead of the device's, and it has a press that was closed at 11.
data ServerAtNoon {}

ServerAtNoon is test_server.Server {
  fn handle(self, request: TestRequest) -> TestResponse? {
    body = match request.path.cut('?').0 {
      "/_calls/presses/server_time" => `"2027-03-01T12:00:00.000Z"`
      "/_calls/account/me" => `{"id": "1", "name": "Ann", "is_head": false}`
      "/_calls/history/latest" => "[]"
      "/_calls/presses/list" => closed_press
      else => return none
    }

    TestResponse { status: 200, body, headers: [("content-type", "application/json")] }
  }
}

const closed_press = `
  [{
    "id": "oak",
    "details": {"name": "Oak", "capacity": 2},
    "is_retired": false,
    "turned_by": "Bo",
    "books": [],
    "contents": {"press_id": "oak", "is_closed": true, "since": "2027-03-01T11:00:00Z", "books": []}
  }]
  `

test "the panel counts by the server's clock, and not by the device's"
    with test_tabs, test_server.Server = ServerAtNoon {} {
  tab = open_tab("/")
  wait(70s)
  expect tab.texts(css(".press-state")) == ["Closed for 1h 1m, by Bo"]
}
