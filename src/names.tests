// A name stands for one account.
import calls { CallError, Edit }
import tasks
import server/scenarios { TestClient, anonymous, checkpoint, consistently, start }
import ./account { joined, mailed_code, signed_in }
import ./main { play }
import ./notes
import ./people { id_of, invite_as, invited, names_listed, rename_to }
import ./press_setup { add_press }
import ./reset
import ./sample

with scenarios

fn is_taken(error: CallError) -> Bool { error.message == "That name belongs to someone else." }

test "nobody is given a name that another account has, even one that's disabled" {
  play(() => {
    (head, _, _) = (signed_in("admin"), joined("Ann"), joined("Bo"))
    _ = add_press("Oak")
    for is_disabled in [false, true] {
      if is_disabled {
        head.send(Server.people.set_disabled(id_of(head, "ann"), true))
      }

      (people, since) = (head.send(Server.people.list()), checkpoint())
      expect rename_to("admin", "Ann") fails e and is_taken(e)
      expect rename_to("bo", " aNN ") fails e and is_taken(e)
      expect invite_as("cy", "A\u{200b}nn") fails e and is_taken(e)
      expect head.send(Server.people.list()) == people
      expect consistently(20s, () => since.outgoing_calls("MAIL").is_empty())
    }

    rename_to("bo", "BO")
    expect names_listed() == ["Ann", "BO", "Workshop head"]
  })
}

test "a name that someone has made an entry under stays theirs, through a restart" {
  play(() => {
    (ann, _, oak) = (joined("Ann"), joined("Bo"), add_press("Oak"))
    ann.send(Server.notes.add_to_press(oak, "Hm."))
    rename_to("ann", "Ann Holm")
    ann.send(Server.notes.correct(1, "It's beech."))
    expect rename_to("bo", "Ann") fails e and is_taken(e)
    rename_to("ann", "Ann")

    start([])
    expect rename_to("bo", "Ann Holm") fails e and is_taken(e)
    expect invite_as("cy", "ann  holm") fails e and is_taken(e)
  })
}

test "an invitation holds its name until it's withdrawn, and can be sent again" {
  play(() => {
    (head, _, first) = (signed_in("admin"), joined("Ann"), checkpoint())
    invite_as("cy", "Cy")
    (old_code, second) = (mailed_code("cy", first), checkpoint())
    invite_as("cy", "Cy")
    expect mailed_code("cy", second) != old_code

    expect invite_as("cy", "Ann") fails e and is_taken(e)
    expect invite_as("other", "Cy") fails e and is_taken(e)
    head.send(Server.people.withdraw(id_of(head, "cy")))
    invite_as("other", "Cy")
    expect names_listed() == ["Ann", "Cy", "Workshop head"]
  })
}

test "an invitation's link still works after it couldn't be sent again under a taken name" {
  play(() => {
    (_, since) = (joined("Ann"), checkpoint())
    invite_as("cy", "Cy")
    code = mailed_code("cy", since)
    expect invite_as("cy", "Ann") fails e and is_taken(e)
    anonymous().send(Server.reset.set_password(code, "a-password"))
    expect signed_in("cy").send(Server.account.me()).name == "Cy"
  })
}

test "a name that has no entry is free once it's given up" {
  play(() => {
    _ = (joined("Ann"), joined("Bo"))
    rename_to("bo", "Bob")
    rename_to("ann", "Bo")
    expect names_listed() == ["Bo", "Bob", "Workshop head"]
  })
}

test "of two heads who give two people the same name at once, one succeeds" {
  set_time_limit(2m)
  play(() => {
    heads: [TestClient] = [signed_in("admin"), invited("Ann", :head).0]
    ids = ["admin", "ann"].map(address => id_of(heads[0], address))
    renamings = [
      Server.people.rename(ids[0], Edit.of("Workshop head", "Di")),
      Server.people.rename(ids[1], Edit.of("Ann", "Di")),
    ]
    simulate(only: [], () => {
      replies = tasks.map_index(2, i => heads[i].post_call(renamings[i]))
      expect replies.count(reply => reply.contains("That name belongs to someone else.")) == 1
      expect heads[0].send(Server.people.list()).count(person => person.name == "Di") == 1
    })
  })
}

test "a head who's added at start-up gets the first name that's free" {
  play(() => {
    _ = add_press("Oak")
    rename_to("admin", "Ingrid")
    invite_as("ann", "workshop HEAD 3")
    for (address, name) in [("second", "Workshop head 2"), ("third", "Workshop head 4")] {
      start(["ADMIN_EMAIL={address}@example.com"])
      expect signed_in(address).send(Server.account.me()).name == name
    }
  })
}

test "the sample's people take no names, and can't be given anyone's" {
  play(() => {
    (head, _) = (signed_in("admin"), joined("Ann"))
    rename_to("admin", "Ingrid Holm")
    head.send(Server.sample.load())
    rename_to("ann", "Marta Okafor")
    invite_as("dev", "Dev Patel")
    expect head.send(
      Server.people.rename("sample-tomas", Edit.of("Tomás Reyes", "Dev Patel"))
    ) fails e and e.kind is :not_found
  })
}
