// Says where the plan falls short of what she asked for.
import icons { Icon }
import ../rules/sheet { Sheet }
import ../session
import ../wording

pub view Notices(made: Sheet) {
  for index, reason in session.missing.keys() key index {
    targets = session.missing.get(reason) else continue
    noun = if targets.size == 1 { "sample" } else { "samples" }
    listed = targets.map(it => wording.sample_name(made.request, it)).join(", ")

    <div class="alert danger" role="alert">
      <Icon name={icons.triangle_alert}/>
      <p class="shortfall">
        <strong>"Left out of the plan: {noun} {listed}."</strong>
        " {wording.shortfall(made.request, reason)}"
      </p>
    </div>
  }
}
