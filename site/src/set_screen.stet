// A lecturer's view of one homework set, which is its mark book.
import calls
import icons { Icon }
import locale
import router
import widgets/dialog
import ../../src/mark_book
import ../../src/sets { ManagedSet }
import ./book_table { BookTable }
import ./layout { BackLink, Shell }

view SetScreen(id: Text) at "/sets/{id}" in Shell {
  live set = await Server.sets.one(id)
  live book = await Server.mark_book.one(id)
  live plan = @set.plan

  <title>{@plan.title}</title>
  <BackLink href="/sets">"Sets"</BackLink>
  <header>
    <hgroup>
      <h1>{@plan.title}</h1>
      <p>"Opens {locale.date_time(@plan.opens)} · Due {locale.date_time(@plan.due)}"</p>
    </hgroup>
    <Actions set={@set}/>
  </header>
  <p class="muted">"Press a mark to replay that attempt, or a calendar to give an extension."</p>
  <BookTable set_id={id} due={@plan.due} book={@book}/>
}

view Actions(set: ManagedSet) {
  live decision = calls.deciding_on(set)

  <div class="row">
    <a class="button ghost" href="/sets/{set.id}/edit"><Icon name={icons.pencil}/>"Edit"</a>
    if not set.is_started {
      <button
        class="ghost"
        on.click={
          question: Text = "Delete “{set.plan.title}”?"
          detail = "Its problems will be hidden."
          if await dialog.confirm(question, detail, accept: "Delete it", is_destructive: true) {
            await Server.sets.delete(@decision.seen)
            router.push("/sets")
          }
        }
      >
        <Icon name={icons.trash}/>
        "Delete"
      </button>
    }
    <a class="button primary" href="/sets/{set.id}/marks.csv" download>
      <Icon name={icons.download}/>
      "Download CSV"
    </a>
  </div>
}
