// The line for a lab report.
import ../rules/reported { Reported, brackets_note }
import ./unbroken { Unbroken }

pub view ToReport(reported: Reported) {
  line = reported.line()
  (figure, brackets) = line.cut('(')

  // If the line has to wrap, it does so before the brackets.
  <p class="to-report">
    <strong>
      <Unbroken text={figure}/><span class="brackets"><Unbroken text="({brackets else ""}"/></span>
    </strong>
    <small>{brackets_note}</small>
  </p>
}
