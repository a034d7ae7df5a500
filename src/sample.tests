import server/scenarios
import ./account { joined, signed_in }
import ./book_work { minutes_pressed }
import ./main { play }
import ./press_setup { add_press }
import ./presses

test "the head loads the sample once, and its clocks agree with its history" with scenarios {
  play(() => {
    (ann, head) = (joined("ann"), signed_in("admin"))
    expect ann.send(Server.sample.load()) fails e and e.kind is :forbidden
    head.send(Server.sample.load())
    expect head.send(Server.sample.load()) fails e and e.kind is :invalid
    expect ann.send(Server.presses.list()).map(press => press.books.size) == [4, 2, 1, 0]

    // It was closed for 2h 15m, 17h 53m and 56h 42m.
    expect minutes_pressed(ann, "sample-flora") == 76 * 60 + 50
  })
}

test "the sample can't be mixed into a real register" with scenarios {
  play(() => {
    _ = add_press("Oak")
    expect signed_in("admin").send(Server.sample.load()) fails e
      and e.message == "The sample can be loaded only into an empty register."
  })
}
