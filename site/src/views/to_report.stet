// The line for a lab report.
import ../rules/reported { Reported, brackets_note }
import ./unbroken { Unbroken }

pub view ToReport(reported: Reported) {
  <p class="to-report">
    <strong><Unbroken text={reported.line()}/></strong>
    <small>{brackets_note}</small>
  </p>
}
