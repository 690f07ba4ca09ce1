// The buttons that act on the whole plan.
import icons { Icon }
import ../session

pub view Toolbar() {
  <div class="row toolbar">
    <button class="ghost" disabled={not session.can_undo} on.click={session.undo()}>
      <Icon name={icons.undo_2}/>
      "Undo"
    </button>
    <button class="ghost" disabled={not session.can_redo} on.click={session.redo()}>
      <Icon name={icons.redo_2}/>
      "Redo"
    </button>
  </div>
}
