// Shows each report. On a terminal it replaces the one before, and elsewhere it follows it.
import io
import unicode
import unix { Stderr, Stream, Terminal }
import ./report { Page }

pub type Display { stream: Stream, is_terminal: Bool, lines_shown: Int = 0 }

const log_page = Page { columns: 100, rows: 40 }

pub fn Display.new(stream: Stream) -> Display {
  Display { stream, is_terminal: Terminal.is_terminal(stream) }
}

// On a terminal it leaves the last column and row free, since a line that wrapped or scrolled away
// couldn't be replaced.
pub fn Display.page(self) -> Page {
  if not @is_terminal { return log_page }
  match Terminal.size(@stream) {
    :ok(columns, rows) if columns > 1 and rows > 1 => Page { columns: columns - 1, rows: rows - 1 }
    else => Page { columns: 79, rows: 23 }
  }
}

pub fn Display.show(edit self, lines: [Text]) {
  var text = ""
  if @is_terminal {
    page = @page()
    shown = lines.first_items(page.rows)
    if @lines_shown > 0 { text.add("\r\u{1b}[{@lines_shown}A\u{1b}[J") }  // Go up, and erase below.
    for line in shown { text.add("{unicode.truncate(line, page.columns)}\n") }
    @lines_shown = shown.size
  } else {
    if @lines_shown > 0 { text.add("\n") }
    for line in lines { text.add("{line}\n") }
    @lines_shown = lines.size
  }

  if @stream == :output {
    io.write_stdout(text)
  } else if Stderr.write(text) is :failed(reason) {
    fail io.error("/dev/stderr", reason)
  }
}
