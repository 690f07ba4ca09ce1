// The browser's print dialog. A page test can't see calls of Window, but can see those of a port.

pub port Printer {
  open_dialog()
}

pub data BrowserPrinter {}

pub BrowserPrinter is Printer {
  fn open_dialog(self) {
    claim Window.print.calls.size == 1

    Window.print()
  }
}
