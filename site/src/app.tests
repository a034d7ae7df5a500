// In a scene the page and the server share one clock, so this test has a fake server instead.
import test_server { TestRequest, TestResponse }
import test_tabs { css, open_blank_tab, open_tab, wait }
import ./progress

// The device's clock starts at 9 that morning.
const device_time = Moment.from_seconds(1_803_891_600)

// Its clock is `ahead` of the device's. An hour ago, Bo closed its press on a book that needs two.
data OtherClock { ahead: Duration }

OtherClock is test_server.Server {
  fn handle(self, request: TestRequest) -> TestResponse? {
    body = match request.path.cut('?').0 {
      "/_calls/presses/server_time" => "\"{Clock.now() + @ahead}\""
      "/_calls/account/me" => `{"id": "1", "name": "Ann", "is_head": false}`
      "/_calls/history/latest" => "[]"
      "/_calls/presses/list" => closed_press.replace("CLOSED", "{device_time + @ahead - 1h}")
      else => return none
    }

    TestResponse { status: 200, body, headers: [("content-type", "application/json")] }
  }
}

const closed_press = `
  [{
    "id": "oak",
    "details": {"name": "Oak", "capacity": 2},
    "is_retired": false,
    "turned_by": "Bo",
    "books": [{
      "id": "atlas",
      "details": {"title": "Atlas", "cloth": "moss", "amount": 2, "unit": "hours"},
      "owner": "Bo",
      "placement": {"book_id": "atlas", "entry_number": 2, "is_wet": false},
      "pressing": 1,
      "stopwatch": {"banked": 0, "running_since": "CLOSED"},
      "is_mine": false,
      "may_change": false
    }],
    "contents": {"press_id": "oak", "is_closed": true, "since": "CLOSED", "books": []}
  }]
  `

test "the panel counts by the server's clock, and not by the device's"
    with test_tabs, test_server.Server = OtherClock { ahead: 3h } {
  tab = open_tab("/")
  wait(70s)
  expect tab.texts(css(".press-state")) == ["Closed for 1h 1m, by Bo"]
}

test "a device whose clock is fast doesn't call a book ready while it waits for the server's time"
    with test_tabs, test_server.Server = OtherClock { ahead: -3h } {
  tab = open_blank_tab()
  tab.set_network(:late_reply(3s), only: "server_time")
  tab.visit("/")
  expect not tab.texts(css(".spine .time-left")).has("Ready")
  wait(10s)
  expect tab.texts(css(".spine .time-left")) == ["1h left"]
}

test "any time left that the panel shows is right, however wrong the device and the network are"
    with test_tabs {
  ahead = each(-30h, -3h, 0s, 3h)
  network: test_server.NetworkMode =
    each(:ok, :late_reply(3s), :late_request(8s), :lost_request(3), :lost_reply(12))
  with test_server.Server = OtherClock { ahead } {
    tab = open_blank_tab()
    if network is not :ok { tab.set_network(network, only: "server_time") }
    tab.visit("/")
    for _ in 0..36 {
      // The page's time can be a few seconds old, so its figure can be a minute more.
      minutes = (1h - (Clock.now() - device_time)).round_up(1m) / 1m
      allowed = [minutes, minutes + 1].map(it => "{progress.length(1m * it)} left")
      expect tab.texts(css(".spine .time-left")).all(shown => allowed.has(shown))
      expect tab.count(css(".alert.warning")) == 0
      wait(5s)
    }

    expect tab.count(css(".spine")) == 1
  }
}

// Its clock jumps forward by three hours at 9:01, which a device can't feel. From then on, the
// press has a closing that's later than the page takes the time to be.
data JumpingClock {}

JumpingClock is test_server.Server {
  fn handle(self, request: TestRequest) -> TestResponse? {
    ahead = if Clock.now() < device_time + 1m { 0s } else { 3h }
    OtherClock { ahead }.handle(request)
  }
}

test "a server's clock that has gone forward isn't said to have gone back"
    with test_tabs, test_server.Server = JumpingClock {} {
  tab = open_tab("/")
  wait(55s)
  tab.set_network(:late_reply(3s), only: "server_time")
  for _ in 0..30 {
    expect tab.count(css(".alert.warning")) == 0 and tab.has_text(css(".press-state"), "for 1h")
    wait(500ms)
  }

  expect tab.texts(css(".press-state")) == ["Closed for 1h 1m, by Bo"]
}
