import ./printer { BrowserPrinter, Printer }
import ./session
import ./views/balance { Balance }
import ./views/notices { Notices }
import ./views/setup { Setup }
import ./views/toolbar { Toolbar }
import ./views/tree { Tree }
import ./views/worksheet { Totals, Worksheet }
import ./wording

with Printer = BrowserPrinter {}

view Page() {
  <div class="page">
    <header class="masthead">
      <hgroup>
        <h1>"Dilutions a Scale Can Weigh"</h1>
        <p>"From a little stock to the faintest smell, in steps that your balance can manage."</p>
      </hgroup>
      <Toolbar/>
    </header>
    <Setup/>
    <main>
      <Balance made={session.sheet}/>
      <Notices made={session.sheet}/>
      <section class="panel">
        <header>
          <h2>"What to weigh into what"</h2>
          <Totals made={session.sheet}/>
        </header>
        <Tree made={session.sheet}/>
      </section>
      <section class="panel">
        <header>
          <h2>"Worksheet"</h2>
          <p class="hint basis">{wording.basis(session.sheet.request)}</p>
          <p class="hint screen-only">
            "Once you've recorded a reading, you can correct it here, and note what a finished vial has lost."
          </p>
        </header>
        <Worksheet made={session.sheet}/>
      </section>
    </main>
  </div>
}
