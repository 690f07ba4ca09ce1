// Says where the plan falls short of what she asked for.
import icons { Icon }
import ../rules/misses { Miss }
import ../rules/names
import ../rules/sheet { Sheet }
import ../session
import ../wording

pub view Notices(made: Sheet) {
  if session.is_save_unreadable {
    <div class="alert warning" role="alert">
      <p>"The saved plan couldn't be read, so this is the example."</p>
    </div>
  }
  for miss in misses.find(made) { <MissNotice made={made} miss={miss}/> }
  for index, reason in session.missing.keys() key index {
    targets = session.missing.get(reason) else continue
    noun = if targets.size == 1 { "sample" } else { "samples" }
    listed = targets.map(it => wording.sample_name(made.request, it)).join(", ")

    <div class="alert danger" role="alert">
      <Icon name={icons.triangle_alert}/>
      <p class="shortfall">
        <strong>"Left out of the plan: {noun} {listed}."</strong>
        " {wording.shortfall(made.request, reason)}"
      </p>
    </div>
  }
}

view MissNotice(made: Sheet, miss: Miss) {
  letter = names.letter(miss.vial)

  <div class="alert warning" role="alert">
    <Icon name={icons.triangle_alert}/>
    <p class="miss">
      <strong>
        "Vial {letter} missed sample {wording.sample_name(made.request, miss.target)}."
      </strong>
      " {wording.fault(made, miss)}"
      if made.sample_of(miss.target.id) is some(again) {
        " Keep it as a spare. The sample is made again in vial {names.letter(again)}."
      }
    </p>
    if miss.as_made is some(as_made) {
      <button class="small screen-only" on.click={session.replace_target(as_made)}>
        "Accept vial {letter} as it is"
      </button>
    }
  </div>
}
