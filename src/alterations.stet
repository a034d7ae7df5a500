// How often a press's `Contents` or a book's `Placement` has changed. By this a page knows that it
// has missed a change, even one that has been undone since, and whose that was.
import server/backend { User }
import ./state { State }

pub data Alterations { by_me: Int = 0, by_others: Int = 0 }

// `id` is a press's or a book's.
pub fn of(db: State, user: User, id: Str) -> Alterations {
  by_me = db.entries.count_by(it => it.alters_by, (id, user.id))
  Alterations { by_me, by_others: db.entries.count_by(it => it.alters, id) - by_me }
}
