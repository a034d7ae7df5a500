// Starts a scene on a data folder that an earlier release saved.
import calls { CallError }
import server/scenarios { anonymous, checkpoint }
import ./account { choose_password }
import ./main { play_on }
import ./reset

// `saved` has the folder's state.0, state.1 and state.end. A scene can't check a password that was
// hashed outside it, so each of `addresses` first chooses theirs again.
pub fn play_on_old_data(saved: ([u8], [u8], [u8]), addresses: [Str], scene: fn() fails CallError) {
  files: [(Str, [u8])] = [
    ("data/state.0", saved.0),
    ("data/state.1", saved.1),
    ("data/state.end", saved.2),
  ]
  play_on(files, () => {
    for address in addresses {
      since = checkpoint()
      anonymous().send(Server.reset.send_link("{address}@example.com"))
      choose_password(address, since)
    }

    scene()
  })
}
