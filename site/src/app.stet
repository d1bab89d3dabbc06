// One Colony or Two: a plate count that asks only about the blobs that matter.
import widgets/dialog
import widgets/toasts
import ./bench
import ./keys
import ./my_plates
import ./views/dish { Paints }
import ./views/entries { Entries }
import ./views/finished { Finished, NothingCountable }
import ./views/guide { GuideButton }
import ./views/ledger { Ledger }
import ./views/own_result { OwnResult }
import ./views/practice_result { PracticeResult }
import ./views/question { Question }
import ./views/samples { SampleButtons }
import ./views/viewer { Viewer }
import ./views/workings { Workings }

view Page() {
  <div class="page" on.keydown={if not my_plates.is_open { keys.press(event) }}>
    <Paints/>
    <header class="masthead">
      <hgroup>
        <h1>"One Colony " <em>"or Two?"</em></h1>
        <p>
          "How much yeast is in the sample? "
          if my_plates.is_open {
            "You count your plates, and the page does the sums."
          } else {
            "The obvious colonies are counted. You judge the rest."
          }
        </p>
      </hgroup>
      <div class="row"><SampleButtons/><GuideButton/></div>
    </header>
    if my_plates.is_open {
      <main class="own">
        <Entries/>
        <OwnResult/>
        <Workings shown={my_plates.working}/>
      </main>
    } else {
      <main>
        <Viewer/>
        <Queue/>
        <PracticeResult/>
        <Ledger/>
        <Workings shown={bench.working}/>
      </main>
    }
    <dialog.ConfirmDialog/>
    <toasts.ToastList/>
  </div>
}

// The panel takes the focus when the button that had it goes.
view Queue() {
  <section class="panel queue" id="question" aria-label="Question" tabindex="-1">
    if bench.current is some(spot) {
      <Question spot={spot}/>
    } else if bench.sums.is_firm {
      <Finished/>
    } else {
      <NothingCountable/>
    }
  </section>
}
