// The working behind the result.
import icons { Icon }
import widgets/toasts
import ../rules/working { Working }
import ./unbroken { Unbroken }

action copy_report(text: Text) {
  skip if running

  if await Clipboard.write(text) {
    toasts.show("The working is copied.", kind: :success)
  } else {
    toasts.show("This browser wouldn't copy it.", kind: :error)
  }
}

pub view Workings(shown: Working) {
  <section class="panel workings" aria-labelledby="working-title">
    <header>
      <h2 id="working-title">"The working"</h2>
      <button class="ghost" on.click={copy_report(shown.text())}>
        <Icon name={icons.clipboard_copy}/>"Copy"
      </button>
    </header>
    <ol>
      for index, step in shown.steps key index {
        <li>
          <span class="title"><Unbroken text={step.title}/></span>
          <span class="sum">
            <Unbroken text={step.sum}/>" "<strong>"= "<Unbroken text={step.outcome}/></strong>
          </span>
        </li>
      }
    </ol>
    <ul>
      for note in shown.notes { <li>{note}</li> }
    </ul>
  </section>
}
