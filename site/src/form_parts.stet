// The fields and buttons that the forms and dialogs share.
import icons { Icon }
import notices { Notices }
import ../../share/direction { quoted }

// An input and its label. If what's typed is refused, Stet puts the reason after the label, inside
// the div.
pub view Field(label: Str, ...input) {<div><label>{label} <input .../></label></div>}

// The same for a name or a title, which is the `part` of a draft, or else all of it. If someone
// else changes it meanwhile, Stet quotes theirs. Any other notice is left for Stet to draw.
pub view NameField(label: Str, part: Str = "", ...input) {
  <div>
    <label>{label} <input .../></label>
    <Notices field={part} class="field-error">
      view show(notice) {
        message = with_quote_isolated(notice.text) else return
        "{message} "
        <notices.Buttons notice={notice}/>
      }
    </Notices>
  </div>
}

// This looks for the quotation marks, since such a notice's `quote` comes empty.
fn with_quote_isolated(message: Str) -> Text? {
  (before, some(rest)) = message.cut_text("“") else return none
  after = copy (try rest.split_text("”").list().last())
  "{before}{quoted(try rest.strip_suffix("”{after}"))}{after}"
}

pub view NoteField() {
  <Field label="Note (optional)" name="note" autocomplete="off"/>
}

// The end of a form in a dialog. With nothing to `accept`, it has only Cancel.
pub view DialogButtons(accept: Str = "", on.cancel, is_allowed: Bool = true) {
  <div class="more-below-track" aria-hidden="true">
    <p class="more-below">"More below"<Icon name={icons.chevrons_down}/></p>
  </div>
  <footer>
    <button type="button" on.click={on.cancel()}>"Cancel"</button>
    if not accept.is_empty() {
      <button class="primary" disabled={not is_allowed}>{accept}</button>
    }
  </footer>
}
