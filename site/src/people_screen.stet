// The managers' list of accounts. For a rep the query is refused, and they get the error page.
import avatar { Avatar }
import icons { Icon }
import widgets/menus { Menu, MenuItem }
import ../../src/account
import ../../src/people { Person }
import ../../src/roles { Role }
import ./forms { Field }
import ./layout { Shell }

view PeopleScreen() at "/people" in Shell {
  live everyone = await Server.people.list()
  live is_admin = await Server.account.is_admin()

  <title>"People"</title>
  <h1>"People"</h1>
  <div class="columns">
    <section class="wide">
      <h2>"The team"</h2>
      <ul class="list people">
        for person in @everyone { <PersonRow person={person} is_admin={@is_admin}/> }
      </ul>
    </section>
    <section>
      <h2>"Invite someone"</h2>
      <InvitationForm is_admin={@is_admin}/>
    </section>
  </div>
}

view InvitationForm(is_admin: Bool) {
  <form
    on.submit={
      await Server.people.invite(form)
      form.reset()
    }
  >
    <Field label="Their name" name="name" required autocomplete="off"/>
    <Field label="Their email" name="email" type="email" required autocomplete="off"/>
    <label>
      "Their role"
      <select name="role">
        for role in Role.all.filter(it => is_admin or it is :rep) key role {
          <option value={role}>{role.name}</option>
        }
      </select>
    </label>
    if is_admin {
      <p class="muted">"An admin can demote or disable any other admin, including you."</p>
    }
    <button class="primary">"Invite"</button>
  </form>
}

view PersonRow(person: Person, is_admin: Bool) {
  <li tabindex="-1">
    <Avatar name={person.name}/>
    <div>
      {person.name}
      <small>{person.email}</small>
      if person.invited_by is some(sender) { <small>"Invited by {sender}"</small> }
    </div>
    if person.is_invited { <span class="badge warning">"invited"</span> }
    if person.is_disabled { <span class="badge danger">"disabled"</span> }
    <span class="badge">{person.role.name}</span>
    <span class="menu-slot">
      if person.may_change { <PersonMenu person={person} is_admin={is_admin}/> }
    </span>
  </li>
}

view PersonMenu(person: Person, is_admin: Bool) {
  <Menu class="ghost icon" aria-label="Manage {person.email}">
    view label() { <Icon name={icons.ellipsis}/> }
    for role in Role.all.filter(it => is_admin and it != person.role) key role {
      <MenuItem on.click={await Server.people.set_role(person.id, role)}>
        "Make {role.name}"
      </MenuItem>
    }
    <MenuItem on.click={await Server.people.set_disabled(person.id, not person.is_disabled)}>
      if person.is_disabled { "Enable" } else { "Disable" }
    </MenuItem>
    if person.is_invited {
      <MenuItem on.click={await Server.people.withdraw(person.id)}>
        "Withdraw the invitation"
      </MenuItem>
    }
  </Menu>
}
