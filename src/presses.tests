import server/scenarios { anonymous }
import ./account { joined }
import ./main { play }

test "a new server has no presses, and a visitor can't ask" with scenarios {
  play(() => {
    expect joined("ann").send(Server.presses.list()).is_empty()
    expect anonymous().send(Server.presses.list()) fails e and e.kind is :signed_out
  })
}
