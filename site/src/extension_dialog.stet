// Where a lecturer gives, changes or removes one student's extension.
import calls
import editing { Draft }
import locale
import widgets/dialog
import ../../src/extensions
import ../../src/mark_book { Row }
import ./layout { Field, TimeZoneNote }

pub view ExtensionDialog(set_id: Str, due: Moment, row: Row, on.close) {
  var draft = Draft.of(row.extension)
  live decision = calls.deciding_on(row.extension)

  <dialog.Dialog aria-label="Extension" on.close={on.close()}>
    <form
      edits={edit @draft}
      key={row.id}
      on.submit={
        await Server.extensions.give(set_id, row.id, form)
        await on.close()
      }
    >
      <hgroup>
        <h2>"Extension for {row.name}"</h2>
        <p>"The set is due {locale.date_time(due)}. No other student can see an extension."</p>
      </hgroup>
      <Field label="Until" type="datetime-local" value={edit @draft} required/>
      <TimeZoneNote/>
      <footer>
        <button class="primary">"Save"</button>
        <button type="button" on.click={on.close()}>"Cancel"</button>
        if row.extension is not none {
          <button
            type="button"
            class="ghost end"
            on.click={
              await Server.extensions.remove(set_id, row.id, @decision.seen)
              await on.close()
            }
          >
            "Remove"
          </button>
        }
      </footer>
    </form>
  </dialog.Dialog>
}
