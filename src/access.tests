import calls { Edit }
import server/access_test { Customer }
import server/scenarios { TestClient, anonymous }
import server/two_worlds
import ../share/book_details { BookDetails, Cloth, Finding, Stage, TimeUnit }
import ../share/press_details { PressDetails }
import ./account { joined, signed_in }
import ./book_work { carry_on, details_of, fetch, mark, press_again, put_in }
import ./main { play }
import ./people { id_of, invited }
import ./press_setup { add_press }
import ./sample
import ./notes

// This fails if a user can see or change what's another's, or use what's only for staff. It finds
// each export by itself. The register itself is shared by all members.
test "each route keeps users apart" with scenarios {
  set_time_limit(5m)
  access_test.run(play, set_up_users, [
    :shared("/_calls/reset/*"),
    :shared("/_calls/presses/*"),
    :shared("/_calls/press_work/*"),
    :shared("/_calls/books/*"),
    :shared("/_calls/notes/*"),
    :shared("/_calls/story/*"),
    :shared("/_calls/history/*"),
    :shared("/_calls/warping/*"),
    :shared_input("/_calls/book_work/*", "press_id"),
  ])
}

// The test above lets a `:shared` route send anything. This one plays a scene twice, changing only
// a secret, and fails if any route then sends an outsider something different.
test "only the head can tell what a member's email address is" with scenarios {
  set_time_limit(5m)
  two_worlds.run(play, worlds => {
    (admin, (bo, _)) = (signed_in("admin"), invited("bo"))
    _ = worlds.secretly_either(
      owner: admin,
      outsiders: [bo, anonymous()],
      () => admin.post_call(Server.people.invite("Ann", "ann@example.com", :member)),
      () => admin.post_call(Server.people.invite("Ann", "amy@example.com", :member)),
    )

    // The test can't guess the arguments for these by itself.
    _ = bo.post_call(Server.sample.load())
    handle_a_book(bo, add_press("Oak"), "Atlas")
    bo.send(Server.notes.correct(1, "It's beech."))
  })
}

// Nor does the first test notice if a `:shared` route is opened to visitors.
// Signing in is left out, since the test would try the head's password, and so stop being a
// visitor.
test "a visitor can't tell that anything is in the register" with scenarios {
  set_time_limit(5m)
  two_worlds.run(play, except: ["POST /_calls/account/sign_in"], worlds => {
    (admin, _) = (signed_in("admin"), invited("bo"))
    _ = worlds.secretly(
      owner: admin,
      outsiders: [anonymous()],
      () => admin.post_call(Server.sample.load()),
    )
  })
}

// This is called for each of two users, on one server. If the test can't make an export work, it
// prints a line to add here, and a release waits for that.
fn set_up_users(name: Str) -> Customer {
  joined(name).send(Server.account.change_password("a-password", "a-password"))
  (user, signed_out, admin) = (signed_in(name), joined("old-{name}"), signed_in("admin"))
  expect signed_out.post("/_calls/sign_out", "").status() == 204
  (leaver, leaver_id) = invited("left-{name}")
  admin.send(Server.people.invite("never-{name}", "never-{name}@example.com", :member))
  admin.send(Server.people.withdraw(id_of(admin, "never-{name}")))
  press_id = add_press("Press of {name}", 12)
  details = PressDetails { name: "Press of {name}", capacity: 12 }
  _ = admin.send(Server.press_setup.revise(press_id, Edit.of(details, details)))
  handle_a_book(user, press_id, name)
  for i, cloth in Cloth.all {
    (stage, unit) = (Stage.all[i % Stage.all.size], TimeUnit.all[i % TimeUnit.all.size])
    book = BookDetails { title: name, cloth, amount: 1, unit, stage }
    id = user.send(Server.book_work.put_in_new(press_id, book, i == 0))
    fetch(user, id)
    user.send(Server.book_work.start_pressing(press_id, id, book.plan(), i == 0))
    fetch(user, id)
  }

  _ = put_in(leaver, press_id, "Left by {name}")
  Customer {
    people: [user],
    staff: [copy admin],  // They may see every user's data.
    staff_only: ["/_calls/people/*", "/_calls/press_setup/*", "/_calls/sample/*"],
    refused: [(signed_out, "/_calls/account/me")],
    leavers: [(leaver, admin.new_call(Server.people.set_disabled(leaver_id, true)))],
  }
}

// The test tries each of these calls again as someone else.
fn handle_a_book(owner: TestClient, press_id: Str, title: Str) {
  id = put_in(owner, press_id, title)
  var details = details_of(title)
  for i, cloth in Cloth.all {
    revised = BookDetails { ..details, cloth, unit: TimeUnit.all[i % TimeUnit.all.size] }
    details = owner.send(Server.book_work.revise(id, 1, Edit.of(details, revised)))
  }

  for is_wet in [true, false] { mark(owner, id, is_wet) }
  for finding in Finding.all {
    fetch(owner, id, finding)
    owner.send(Server.book_work.inspect(id, 1, finding, ""))
    if finding is not :warped {
      carry_on(owner, press_id, id, is_wet: finding is :damp)
    } else {
      press_again(owner, press_id, id)
    }
  }
}
