// Who the manager is, which the settings decide at each start.
import settings
import server/members
import server/rules
import server/saved_state { Tx }
import ./access { manager_role, member_role }
import ./state { database }

// Adds the manager that the settings name if they're new, and leaves them as the only one.
pub fn appoint_manager() {
  // This is one change, so that a crash can't leave a handover half done.
  members.add_admin_from_env_with(
    "MANAGER_NAME",
    "MANAGER_PASSWORD",
    database,
    role: manager_role,
    (draft, added) => demote_other_managers(edit draft.tx, added.name),
  )

  // Older data may have several managers. If it doesn't, starting mustn't need room on the disk.
  name = settings.text("MANAGER_NAME") else return
  if access.managers_replaced_by(name, database.members()).is_empty() { return }
  database.change(rules.no_caller(), (_, tx) => demote_other_managers(edit tx, name))
}

fn demote_other_managers(edit tx: Tx, name: Str) {
  tx.allow_when_full()
  for replaced in access.managers_replaced_by(name, tx.members) {
    members.set_role(edit tx, replaced.id, member_role, members.allowed_by_app(), database)
  }
}
