// Whom to call, and what to say.
import avatar { Avatar }
import icons { Icon }
import router
import widgets/toasts
import ../telling { Call }
import ./layout { Layout }

view CallList() at "/calls" in Layout {
  live calls = telling.open_calls()

  <title>"Calls · Crew Holds Book"</title>
  <header class="heading">
    <hgroup>
      <h1>"Calls"</h1>
      <p>"What has changed since each person was last told, with the soonest first."</p>
    </hgroup>
    <button class="end" disabled={@calls.is_empty()} on.click={telling.mark_everyone_told()}>
      <Icon name={icons.check_check}/>"Told everyone"
    </button>
  </header>
  if @calls.is_empty() { <p class="card empty">"Everyone is up to date."</p> }
  for call in @calls key call.person.id { <CallCard call={call}/> }
}

view CallCard(call: Call) {
  (name, id) = (call.person.name, Int(call.person.id))

  <article
    id="call-{id}"
    class="card call"
    class.sought={router.fragment() == "call-{id}"}
    aria-label={name}
  >
    <div class="callee">
      <Avatar name={name}/>
      <div>
        <h2>{name}</h2>
        <p class="muted contact">
          if call.person.contact.is_empty() { "No phone or email" } else { {call.person.contact} }
        </p>
      </div>
    </div>
    <p class="message">{call.message}</p>
    <div class="row">
      <button aria-label="Copy the message for {name}" on.click={copy_message(call)}>
        <Icon name={icons.clipboard}/>"Copy"
      </button>
      <button class="primary" aria-label="Told {name}" on.click={telling.mark_told([call])}>
        <Icon name={icons.check}/>"Told"
      </button>
    </div>
  </article>
}

action copy_message(call: Call) {
  queue if running

  if await Clipboard.write(call.message) {
    toasts.show("The message for {call.person.name} was copied.")
  } else {
    toasts.show("This browser wouldn't copy it. Select the message instead.", kind: :warning)
  }
}
