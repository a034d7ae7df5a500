// The presses, as the panel shows them.
import server/backend { User }
import ../share/press_details { PressDetails }
import ./access
import ./state { State }

pub data ShownPress { key id: Text, details: PressDetails, is_retired: Bool }

export query list(user: User, db: State) -> List<ShownPress> {
  access.presses(db, user)
    .map(((id, press)) => ShownPress { id, details: press.details, is_retired: press.is_retired })
}
