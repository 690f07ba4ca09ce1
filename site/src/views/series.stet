// The dialog that fills in a whole row of samples at once.
import widgets/dialog
import ../rules/request { Target, max_targets }
import ../rules/rows { Series, SeriesError }
import ../rules/settings
import ../rules/sheet { Sheet }
import ../rules/strengths
import ../rules/weights
import ../session

type Preview = ready(List<Target>) | unreadable(SeriesError)

pub view SeriesDialog(made: Sheet, on.close) {
  var series = suggestion(made)
  live preview = preview_of(@series, made)

  fn fill() {
    :ready(targets) = @preview else return
    session.set_targets(targets)
    on.close()
  }

  <dialog.Dialog aria-label="A series of samples" on.close={on.close()}>
    <form on.submit={fill()}>
      <h2>"A series of samples"</h2>
      <div class="pairs">
        <label>"Strongest" <input value={edit @series.strongest}/></label>
        <label>
          "Divide each time by" <input inputmode="decimal" value={edit @series.factor}/>
        </label>
        <label>"How many" <input inputmode="numeric" value={edit @series.count}/></label>
        <label>"Grams of each" <input inputmode="decimal" value={edit @series.amount}/></label>
      </div>
      <div role="status">
        match @preview {
          :ready(targets) => <p class="hint series">
            {targets.map(it => strengths.show(it.strength)).join(" → ")}
          </p>
          :unreadable(error) => <p class="problem">{advice(error)}</p>
        }
      </div>
      <footer>
        <button type="button" on.click={on.close()}>"Cancel"</button>
        <button class="primary" disabled={@preview is :unreadable(_)}>"Replace the samples"</button>
      </footer>
    </form>
  </dialog.Dialog>
}

fn suggestion(made: Sheet) -> Series {
  first = made.request.targets.first() else rows.next_target(made)
  Series {
    strongest: strengths.show(first.strength),
    factor: "3",
    count: "8",
    amount: weights.digits(first.amount),
  }
}

fn preview_of(series: Series, made: Sheet) -> Preview {
  :ready(series.targets(made) catch error { return :unreadable(error) })
}

fn advice(error: SeriesError) -> Text {
  match error {
    :strongest => settings.strength_advice
    :factor => "Divide by a number above 1, such as 2 or 10."
    :count => "Ask for 1 to {max_targets} samples."
    :amount => settings.weight_advice
    :too_faint => "The series would go below {strengths.show(strengths.faintest)}."
  }
}
