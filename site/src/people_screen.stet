// The managers' list of accounts. For anyone else the query is refused, and they get the error
// page.
import avatar { Avatar }
import ../../share/typed { shown }
import ../../src/account
import ../../src/people { Person }
import ../../src/roles { Role }
import ./layout { Field, Shell }

view PeopleScreen() at "/people" in Shell {
  live everyone = await Server.people.list()
  live is_admin = await Server.account.is_admin()

  <title>"Team"</title>
  <main class="flow narrow">
    <h1>"Team"</h1>
    <ul class="list">
      for person in @everyone { <PersonRow person={person} is_admin={@is_admin}/> }
    </ul>
    <h2>"Invite someone"</h2>
    <form
      class="card"
      on.submit={
        await Server.people.invite(form)
        form.reset()
      }
    >
      <Field label="Their name" name="name" required autocomplete="off"/>
      <Field label="Their email" name="email" type="email" required autocomplete="off"/>
      <label>
        "Their role"
        <select name="role">
          for role in Role.all.filter(it => @is_admin or it is :rep) key role {
            <option value={role}>{role.name}</option>
          }
        </select>
      </label>
      if @is_admin {
        <p class="muted">"An admin can demote or disable any other admin, including you."</p>
      }
      <button class="primary">"Invite"</button>
    </form>
  </main>
}

view PersonRow(person: Person, is_admin: Bool) {
  <li tabindex="-1">
    <Avatar name={person.name}/>
    <div>
      <b>"{shown(person.name)} "</b>
      <span class="badge" class.primary={person.role is not :rep}>{person.role.name}</span>
      if person.is_invited { " " <span class="badge warning">"invited"</span> }
      if person.is_disabled { " " <span class="badge danger">"disabled"</span> }
      <small>
        "{shown(person.email)} · "
        <a href="/?rep={person.id}" aria-label="{person.name}'s deals">"Deals"</a>
      </small>
    </div>
    if person.may_change {
      for role in Role.all.filter(it => is_admin and it != person.role) key role {
        <button
          class="small"
          aria-label="Make {person.email} {role.name}"
          on.click={await Server.people.set_role(person.id, role)}
        >
          "Make {role.name}"
        </button>
      }
      verb = if person.is_disabled { "Enable" } else { "Disable" }
      <button
        class="small"
        aria-label="{verb} {person.email}"
        on.click={await Server.people.set_disabled(person.id, not person.is_disabled)}
      >
        {verb}
      </button>
      if person.is_invited {
        <button
          class="small"
          aria-label="Delete {person.email}"
          on.click={await Server.people.withdraw(person.id)}
        >
          "Delete"
        </button>
      }
    }
  </li>
}
