// The buttons that act on the whole plan.
import browser
import icons { Icon }
import widgets/dialog
import widgets/menus
import ../printer { Printer }
import ../rules/examples { Example }
import ../rules/request { Request }
import ../session
import ../spreadsheet { Format }

// Undo doesn't outlast a reload, and readings can't be taken again, so this asks first.
action start(wanted: Request) {
  skip if running

  if session.sheet.done > 0 {
    is_sure = await dialog.confirm(
      "Clear your readings?",
      detail: "The plan starts again with empty vials. Check the stock on hand afterward.",
      accept: "Clear them",
      is_destructive: true,
    )
    if not is_sure { return }
  }

  session.start(wanted)
}

fn download(format: Format) {
  Files.download(File([spreadsheet.write(session.sheet, format)], format.file_name))
}

pub view Toolbar() {
  <div class="row screen-only">
    <button class="ghost" disabled={not session.can_undo} on.click={session.undo()}>
      <Icon name={icons.undo_2}/>
      "Undo"
    </button>
    <button class="ghost" disabled={not session.can_redo} on.click={session.redo()}>
      <Icon name={icons.redo_2}/>
      "Redo"
    </button>
    <button class="ghost wide-only" on.click={Printer.open_dialog()}>
      <Icon name={icons.printer}/>
      "Print"
    </button>
    for format in Format.all {
      <button class="ghost" on.click={download(format)}>
        <Icon name={icons.download}/>
        {format.label}
      </button>
    }
    <menus.Menu>
      view label() { "Start again" <Icon name={icons.chevron_down}/> }
      <menus.MenuItem
        disabled={session.sheet.done == 0 and session.taken_back is none}
        on.click={start(session.sheet.request)}
      >
        "With the same samples"
      </menus.MenuItem>
      for example in Example.all {
        <menus.MenuItem on.click={start(example.request())}>
          "Example: {example.title}"
        </menus.MenuItem>
      }
    </menus.Menu>
  </div>
  <dialog.ConfirmDialog/>
}
