// Who may see and do what. Queries and mutations get their rows from these functions, and don't
// test the user themselves.
import calls
import server/backend { User }
import ./roles { Action }
import ./state { Job, State }

pub fn may(user: User, action: Action) -> Bool { roles.may(roles.with_rank(user.role), action) }

pub fn permit(user: User, action: Action) {
  if not may(user, :see_issued) { fail calls.forbidden(refusal(:see_issued)) }
  if not may(user, action) { fail calls.forbidden(refusal(action)) }
}

table refusal(action: Action) -> Str {
  :see_issued    => "You've joined. Now ask an admin to give you a role."
  :see_drafts    => "The shop sees a list once a checker has issued it."
  :draft         => "Only a drafter can change a job or its parts."
  :issue         => "Only a checker can issue a list or send it back."
  :record        => "Only a shop worker can record pieces."
  :manage_people => "Only an admin can do that."
}

// The jobs that the user may see, with their ids.
pub fn jobs(db: State, user: User) -> List<(Text, Job)> {
  permit(user, :see_issued)
  db.jobs.all().to_list()
}
