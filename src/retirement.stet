// Lets the operator turn a moderator into an ordinary ship.
import settings
import server/members
import server/rules
import ./state { database, moderator_role, ship_role }

// Call this before serving. It lasts, since `add_admin_from_env` never promotes an existing member.
pub fn retire(name: Str) {
  database.change(rules.no_caller(), (_, tx) => {
    tx.allow_when_full()

    // `by_name` would miss a moderator whose name looks like an email address.
    member = tx.members.any_by_name(name)
      else fail settings.invalid("RETIRE_MODERATOR", "nobody has that name")
    if member.role < moderator_role { return }

    members.set_role(edit tx, member.id, ship_role, members.allowed_by_app(), database)
    members.end_sessions(edit tx, member.id, members.allowed_by_app(), database)
  })
}
