// The working behind the result.
import icons { Icon }
import widgets/toasts
import ../bench
import ../rules/working { caveats, report, steps }
import ./unbroken { Unbroken }

action copy_report() {
  skip if running

  text = report(bench.title, bench.tallies, bench.countable, bench.in_doubt, bench.reported)
  if await Clipboard.write(text) {
    toasts.show("The working is copied.", kind: :success)
  } else {
    toasts.show("This browser wouldn't copy it.", kind: :error)
  }
}

pub view Workings() {
  <section class="panel workings" aria-labelledby="working-title">
    <header>
      <h2 id="working-title">"The working"</h2>
      <button class="ghost" on.click={copy_report()}>
        <Icon name={icons.clipboard_copy}/>"Copy"
      </button>
    </header>
    <ol>
      for index, step in steps(bench.tallies, bench.countable) key index {
        <li>
          <span class="title"><Unbroken text={step.title}/></span>
          <span class="sum">
            <Unbroken text={step.sum}/>" "<strong>"= "<Unbroken text={step.outcome}/></strong>
          </span>
        </li>
      }
    </ol>
    <ul>
      for note in caveats(bench.tallies, bench.countable, bench.in_doubt) { <li>{note}</li> }
    </ul>
  </section>
}
