// Who may see and do what. Queries and mutations get their rows from these functions, and don't
// test the user themselves.
import server/backend { User }
import ./state { Press, State }

// Every member may see every press. They come with their ids, oldest first.
pub fn presses(db: State, _member: User) -> List<(Text, Press)> { db.presses.all().to_list() }
