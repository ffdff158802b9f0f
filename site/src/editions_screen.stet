// The list of editions, where a release lead adds one.
import icons { Icon }
import ../../share/months { Month }
import ../../share/plan { Edition }
import ../../src/account
import ../../src/editions
import ../../src/plans
import ./forms { Field, FormButtons, FormDialog, MonthField }
import ./layout { Shell }

view EditionsScreen() at "/editions" in Shell {
  live me = await Server.account.me()
  live current = await Server.plans.current()
  var is_adding = false

  <title>"Editions"</title>
  <header>
    <hgroup><h1>"Editions"</h1><p>"What we've promised to support, and for how long."</p></hgroup>
    if @me.allowed.has(:change_editions) {
      <button class="primary" on.click={@is_adding = true}>
        <Icon name={icons.plus}/>"Add an edition"
      </button>
    }
  </header>
  if @current.editions.is_empty() { <p class="empty">"There are no editions yet."</p> }
  <div class="editions">
    for edition in @current.editions {
      <article class="edition card stack">
        <hgroup>
          <h2>{edition.name}</h2>
          <p>{describe_promise(edition, @current.this_month)}</p>
        </hgroup>
      </article>
    }
  </div>
  if @is_adding { <NewEditionDialog on.close={@is_adding = false}/> }
}

pub fn describe_promise(edition: Edition, this_month: Month) -> Text {
  last = edition.promised_until
  if last < this_month { return "Ended after {last.label()}" }
  left = Int(last) - Int(this_month) + 1
  "Through {last.label()} · {left.with_noun("month", "months")} left"
}

view NewEditionDialog(on.close) {
  <FormDialog title="Add an edition" on.close={on.close()}>
    <form
      on.submit={
        _ = await Server.editions.add(form)
        on.close()
      }
    >
      <Field label="Name" name="name" required autofocus autocomplete="off"/>
      <MonthField label="Promised through" name="promised_until"/>
      <FormButtons submit="Add" on.cancel={on.close()}/>
    </form>
  </FormDialog>
}
