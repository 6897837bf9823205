// Who may see and do what. Queries and mutations ask these functions, and don't test the user
// themselves.
import calls
import server/backend { User }
import ./roles
import ./roles { Role }

pub type Duty = list_homes | manage_homes

table has_duty(role: Role, duty: Duty) -> Bool {
  :handyman | :list_homes                  => true
  :office   | :list_homes or :manage_homes => true
  _         | _                            => false
}

table refusal(duty: Duty) -> Str {
  :list_homes   => "Only the handyman and the office can do that."
  :manage_homes => "Only the office can do that."
}

// The page asks this too, so that it offers only what the server would allow.
pub fn duties(user: User) -> List<Duty> {
  Duty.all.filter(duty => has_duty(roles.with_rank(user.role), duty))
}

pub fn permit(user: User, duty: Duty) {
  if not has_duty(roles.with_rank(user.role), duty) { fail calls.forbidden(refusal(duty)) }
}
