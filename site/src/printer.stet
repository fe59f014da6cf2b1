// Printing is behind a port, since a test can't see the browser's own print dialog.
pub port Printer {
  print()
}

pub data BrowserPrinter {}

pub BrowserPrinter is Printer {
  fn print(self) { Window.print() }
}
