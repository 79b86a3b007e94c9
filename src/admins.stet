// Whoever runs the server adds its admins, and each gets a higher role than all before them. The
// library lets staff remove or invite only those below them, so the newest can shut out the rest.
import server/db { Tx }
import server/members
import server/row
import ./access { accounts }

// Adds the admin that the settings name, unless that name has been used before.
pub fn add_from_settings() {
  members.add_admin_from_env_with(
    "ADMIN_NAME",
    "ADMIN_PASSWORD",
    accounts,
    on_added: (tx, admin) => put_on_top(edit tx, admin),
  )
}

// This is in the transaction that adds them. So copies that start together take turns at the
// counter, and the roles are in the order that the admins were saved.
fn put_on_top(edit tx: Tx, admin: members.NewMember) {
  role = row.required(
    tx.execute_one<Int>("update {access.admin_roles()} set highest = highest + 1 returning highest")
  )
  members.set_role(edit tx, admin.id, role, members.allowed_by_app(), accounts)
}
