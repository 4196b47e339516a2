// Who may see and do what. Queries and mutations get their rows from these functions, and don't
// test the user themselves.
import calls
import ./state { Challenge, State }

// Everyone who is signed in may read every challenge.
pub fn challenge(db: State, id: Str) -> Challenge {
  db.challenges.get(id)
    else fail calls.not_found("There's no such challenge. It may have been deleted.")
}
