// The admins' list of accounts. For anyone else the query is refused, and they get the error page.
import fields
import extra/data_table { actions_column, column }
import widgets/menus
import ../../src/people { Person }
import ../../src/roles { Role }
import ./layout { Field, Shell, role_title }

data PersonRow { name: Text, email: Text, role: Text }

PersonRow is fields.Fields

view PeopleScreen() at "/people" in Shell {
  live everyone = await Server.people.list()
  live rows =
    @everyone.map(it => PersonRow { name: it.name, email: it.email, role: role_title(it.role) })
  live columns = [
    column("name", "Name"), column("email", "Email"), column("role", "Role"),
    actions_column("Account", 200),
  ]
  live table = data_table.table(@rows, row => row.email, @columns, default_sort: "name")

  <title>"People"</title>
  <hgroup>
    <h1>"People"</h1>
    <p>"Drafters enter parts, checkers issue the list, and shop workers record what they make."</p>
  </hgroup>
  <data_table.Table table={@table} label="Accounts">
    view cell(row, field) {
      person = @everyone.first_where(it => it.email == row.email) else return
      <PersonCell person={person} field={field}/>
    }
  </data_table.Table>
  if @table.page_count > 1 { <data_table.Footer table={@table}/> }
  <InviteForm/>
}

view PersonCell(person: Person, field: Str) {
  match field {
    "name" => {
      "{person.name} "
      if person.is_invited { <span class="badge">"Invited"</span> }
      if person.is_disabled { <span class="badge danger">"Disabled"</span> }
    }
    "email" => "{person.email}"
    "role" if person.may_change => <RolePicker person={person}/>
    "role" => "{role_title(person.role)}"
    else => if person.may_change { <AccountButtons person={person}/> }
  }
}

view RolePicker(person: Person) {
  <menus.Select aria-label="Role of {person.email}">
    view label() { {role_title(person.role)} }
    for role in Role.all {
      <menus.Option
        selected={role == person.role}
        on.click={await Server.people.set_role(person.id, role)}
      >
        {role_title(role)}
      </menus.Option>
    }
  </menus.Select>
}

view AccountButtons(person: Person) {
  live verb = if person.is_disabled { "Enable" } else { "Disable" }

  <button
    class="ghost small"
    aria-label="{@verb} {person.email}"
    on.click={await Server.people.set_disabled(person.id, not person.is_disabled)}
  >
    {@verb}
  </button>
  if person.is_invited {
    <button
      class="ghost small"
      aria-label="Delete {person.email}"
      on.click={await Server.people.withdraw(person.id)}
    >
      "Delete"
    </button>
  }
}

view InviteForm() {
  <form
    class="card short-form"
    on.submit={
      await Server.people.invite(form)
      form.reset()
    }
  >
    <h2>"Invite someone"</h2>
    <Field label="Their name" name="name" required autocomplete="off"/>
    <Field label="Their email" name="email" type="email" required autocomplete="off"/>
    <label>
      "Their role"
      <select name="role">
        for role in Role.all if role is not :waiting {
          <option value={role}>{role_title(role)}</option>
        }
      </select>
    </label>
    <p class="muted">
      "An admin can do every role's work, and can demote or disable any other admin."
    </p>
    <button class="primary">"Invite"</button>
  </form>
}
