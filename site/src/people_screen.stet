// The head's list of accounts. For anyone else the query is refused, and they get the error page.
import avatar { Avatar }
import editing { Draft }
import icons { Icon }
import widgets/dialog
import widgets/menus { Menu, MenuItem }
import widgets/toasts
import ../../share/direction { isolated }
import ../../src/people { Person }
import ../../src/roles { Role }
import ./form_parts { DialogButtons, Field, NameField }
import ./layout { Shell }

view PeopleScreen() at "/people" in Shell {
  live everyone = await Server.people.list()

  <title>"People"</title>
  <main class="flow">
    <header><h1>"People"</h1></header>
    <div class="columns">
      <section class="wide">
        <h2>"In the workshop"</h2>
        <ul class="list">
          for person in @everyone { <PersonRow person={person}/> }
        </ul>
      </section>
      <section>
        <h2>"Invite someone"</h2>
        <InvitationForm/>
      </section>
    </div>
  </main>
}

view InvitationForm() {
  <form
    on.submit={
      await Server.people.invite(form)
      form.reset()
      toasts.show("The invitation is on its way.", kind: :success)
    }
  >
    <Field label="Their name" name="name" required autocomplete="off"/>
    <Field label="Their email" name="email" type="email" required autocomplete="off"/>
    <label>
      "Their role"
      <select name="role">
        <option value={Role.member}>"Member"</option>
        <option value={Role.head}>"Workshop head"</option>
      </select>
    </label>
    <p class="muted">"A head can open any press, and can demote or disable any other head."</p>
    <button class="primary">"Invite"</button>
  </form>
}

view PersonRow(person: Person) {
  var is_renaming = false

  <li tabindex="-1">
    <Avatar name={person.name}/>
    <div>{isolated(person.name)} <small>{person.email}</small></div>
    if person.role is :head { <span class="badge primary">"Head"</span> }
    if person.is_invited { <span class="badge">"Invited"</span> }
    if person.is_disabled { <span class="badge danger">"Disabled"</span> }
    <Menu class="ghost icon" aria-label="Change {person.name}">
      view label() { <Icon name={icons.ellipsis}/> }
      <MenuItem on.click={@is_renaming = true}>"Rename"</MenuItem>
      if person.may_change { <AccountItems person={person}/> }
    </Menu>
    if @is_renaming {
      <RenameDialog person={person} on.close={@is_renaming = false}/>
    }
  </li>
}

view AccountItems(person: Person) {
  if person.role is :head {
    <MenuItem on.click={Server.people.set_role(person.id, :member)}>"Make a member"</MenuItem>
  } else {
    <MenuItem on.click={Server.people.set_role(person.id, :head)}>"Make a head"</MenuItem>
  }
  <MenuItem on.click={Server.people.set_disabled(person.id, not person.is_disabled)}>
    if person.is_disabled { "Enable" } else { "Disable" }
  </MenuItem>
  if person.is_invited {
    <MenuItem on.click={Server.people.withdraw(person.id)}>"Withdraw the invitation"</MenuItem>
  }
}

view RenameDialog(person: Person, on.close) {
  var draft = Draft.of(person.name)

  <dialog.Dialog aria-label="Rename {person.name}" on.close={on.close()}>
    <form
      edits={edit @draft}
      key={person.id}
      on.submit={
        await Server.people.rename(person.id, form)
        on.close()
      }
    >
      <h2>"Rename {isolated(person.name)}"</h2>
      <NameField label="Name" value={edit @draft} required autofocus/>
      <p class="muted">
        "Entries that are already in the history keep the old name, and show the new one beside it."
      </p>
      <DialogButtons accept="Save" on.cancel={on.close()}/>
    </form>
  </dialog.Dialog>
}
