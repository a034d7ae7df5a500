// What the workshop head does to people's accounts. There may be several heads, who can demote or
// disable each other. Nobody can do that to themselves, so a head is always left.
//
// Nothing here sets a password or an address, since whoever can do that can sign in as anyone, and
// read what's private to them. People choose their own passwords, by a link that's mailed to them.
import calls { Edit }
import server/backend { After, Staff, Tx }
import server/members
import server/password_reset
import ./account_mail
import ./names { blank_refusal, is_visible }
import ./promises { is_someone_elses }
import ./records { is_made_up }
import ./roles
import ./roles { Role }
import ./state { database, State, UserName }

// If no head can sign in, a new ADMIN_EMAIL adds another, who can then disable the old ones.
pub fn add_first_head() {
  members.add_admin_from_env_with(
    "ADMIN_EMAIL",
    "ADMIN_PASSWORD",
    database,
    Role.head.rank(),
    (draft, head) => {
      if not roles.is_head(draft.tx.role) { panic("this change is made as the new head") }
      name = name_for_head(draft.state, head.id)
      give_name(edit draft.state, head.id, name) catch _ { panic("that name is free") }
    },
  )
}

fn name_for_head(db: State, id: Str) -> UserName {
  claim not is_someone_elses(db, result, id)

  var name = "Workshop head", number = 1
  while db.is_name_taken(name, id) {
    number += 1
    name = "Workshop head {number}"
  }

  name
}

pub data Person {
  key id: Text,
  name: UserName,
  email: Text,
  role: Role,
  is_invited: Bool,
  is_disabled: Bool,
  may_change: Bool,
}

export query list(staff: Staff) -> List<Person> {
  database.members().list().items.map(member => Person {
    id: member.id,
    name: database.state().names.get(member.id) else "Unnamed",
    email: member.name,
    role: roles.with_rank(member.role),
    is_invited: member.invited,
    is_disabled: member.disabled,
    may_change: member.id != staff.id,
  })
}

// Adds a member, and mails them a link. Until they've used it, inviting them again sends a new one.
// Checking the mail settings needs a port, which a transaction can't use. So this returns `After`,
// and Invitation's `save` is the transaction.
export mutation invite(_: Staff, name: UserName, email: Text, role: Role) -> After<Invitation, ()> {
  account_mail.check_can_send()
  After(Invitation { name, email, role })
}

data Invitation { name: UserName, email: Text, role: Role }

Invitation is backend.Change {
  fn save(self, staff: Staff, edit db: State, edit tx: Tx) {
    member = password_reset.invite(edit tx, @email, members.as_staff(staff), database)
    members.set_role(edit tx, member.id, @role.rank(), members.as_staff(staff), database)
    give_name(edit db, member.id, @name)
  }
}

// Removes someone who hasn't accepted, which ends their link and frees their address.
export mutation withdraw(staff: Staff, edit db: State, edit tx: Tx, id: Text) {
  members.withdraw_invitation(edit tx, id, members.as_staff(staff), database)
  db.names.remove(id)
}

// Entries that they've already made keep the old name.
export mutation rename(_: Staff, edit db: State, id: Text, name: Edit<UserName>) -> UserName {
  claim identical(db.entries, (old db).entries)

  // Any name is free to the sample's people, so their work could be passed off as a member's.
  if is_made_up(id) {
    fail calls.not_found("The sample's people have no accounts.")
  }

  saved = db.names.get(id) else fail calls.not_found("That person has been removed.")
  new_name = name.over(saved)
  give_name(edit db, id, new_name)
  new_name
}

const blank_name = blank_refusal<UserName>()

// Anyone may keep the name that they have, since an earlier release allowed any.
fn give_name(edit db: State, id: Str, name: UserName) {
  spec is_available = is_visible(name) and not is_someone_elses(old db, name, id)
  claim succeeds == (is_available or (old db).names.row(id) == name)
  claim if succeeds { db.names.row(id) == name } else { identical(db, old db) }

  if db.names.get(id) == name { return }
  if not is_visible(name) { fail calls.invalid(blank_name, field: "name") }

  if db.is_name_taken(name, id) {
    fail calls.invalid("That name belongs to someone else.", field: "name")
  }

  db.names.put(id, name)
}

export mutation set_role(staff: Staff, edit _db: State, edit tx: Tx, id: Text, role: Role) {
  members.set_role(edit tx, id, role.rank(), members.as_staff(staff), database)
}

// For someone who has left. They're signed out and can't sign in, and their rows stay.
export mutation set_disabled(
  staff: Staff,
  edit _db: State,
  edit tx: Tx,
  id: Text,
  is_disabled: Bool,
) {
  if is_disabled {
    members.disable(edit tx, id, members.as_staff(staff), database)
  } else {
    members.enable(edit tx, id, members.as_staff(staff), database)
  }
}
