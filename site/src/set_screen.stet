// A lecturer's view of one homework set, which is its mark book.
import calls
import icons { Icon }
import locale
import router
import widgets/dialog
import ../../src/mark_book
import ../../src/reminders
import ../../src/sets { ManagedSet }
import ./book_table { BookTable }
import ./layout { BackLink, Shell }
import ./unsent_list { UnsentList }

view SetScreen(id: Text) at "/sets/{id}" in Shell {
  live set = await Server.sets.one(id)
  live book = await Server.mark_book.one(id)
  live unsent = await Server.reminders.unsent(id)
  live plan = @set.plan
  var reminded: Int? = none

  fn remind() {
    @reminded = none
    count = await Server.reminders.count(id)
    if count == 0 {
      @reminded = 0
      return
    }

    detail = "Each gets an email with her deadline and the problems that she has left."
    if await dialog.confirm("Remind {students(count)}?", detail, accept: "Send") {
      @reminded = await Server.reminders.send(id)
    }
  }

  <title>{@plan.title}</title>
  <BackLink href="/sets">"Sets"</BackLink>
  <header>
    <hgroup>
      <h1>{@plan.title}</h1>
      <p>"Opens {locale.date_time(@plan.opens)} · Due {locale.date_time(@plan.due)}"</p>
    </hgroup>
    <Actions set={@set} on.remind={await remind()}/>
  </header>
  <div role="status">
    if @reminded is some(count) {
      <p class="alert" class.success={count > 0}>
        if count == 0 { "Nobody has work left." } else { "Reminded {students(count)}." }
      </p>
    }
  </div>
  <UnsentList unsent={@unsent}/>
  <p class="muted">"Press a mark to replay that attempt, or a calendar to give an extension."</p>
  <BookTable set_id={id} due={@plan.due} book={@book}/>
}

fn students(count: Int) -> Text { count.with_noun("student", "students") }

view Actions(set: ManagedSet, on.remind) {
  live decision = calls.deciding_on(set)

  <div class="row">
    <a class="button ghost" href="/sets/{set.id}/edit"><Icon name={icons.pencil}/>"Edit"</a>
    if not set.is_started {
      <button
        class="ghost"
        on.click={
          question: Text = "Delete “{set.plan.title}”?"
          detail = "Its problems will be hidden."
          if await dialog.confirm(question, detail, accept: "Delete it", is_destructive: true) {
            await Server.sets.delete(@decision.seen)
            router.push("/sets")
          }
        }
      >
        <Icon name={icons.trash}/>
        "Delete"
      </button>
    }
    <button class="ghost" on.click={await on.remind()}>
      <Icon name={icons.mail}/>"Send reminders"
    </button>
    <a class="button primary" href="/sets/{set.id}/marks.csv" download>
      <Icon name={icons.download}/>
      "Download CSV"
    </a>
  </div>
}
