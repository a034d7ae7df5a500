// The presses, as the page shows them.
import server/backend { User }
import ../share/press_details { PressDetails }
import ./access
import ./state { State }

// All that someone needs to know before they touch a press. `since` is when it was last opened or
// closed, so a request that arrives late can't undo what someone has done in the meantime.
pub data Contents { press_id: Text, is_closed: Bool, since: Moment }

pub data ShownPress {
  key id: Text,
  details: PressDetails,
  is_retired: Bool,
  contents: Contents,
  turned_by: Text,
}

export query list(user: User, db: State) -> List<ShownPress> {
  access.press_ids(db, user).map(id => shown(db, id))
}

export query one(_: User, db: State, id: Text) -> ShownPress { shown(db, id) }

fn shown(db: State, id: Str) -> ShownPress {
  press = db.press(id)
  ShownPress {
    id,
    details: press.details,
    is_retired: press.is_retired,
    contents: contents(db, id),
    turned_by: press.last_turn.name,
  }
}

pub fn contents(db: State, id: Str) -> Contents {
  press = db.press(id)
  Contents { press_id: id, is_closed: press.is_closed(), since: press.last_turn.at }
}
