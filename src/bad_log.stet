// A mistake in the log, for which a run is refused.

pub data BadLog { line: Int?, problem: Text }

pub BadLog is Shown {
  fn text(self) -> Text {
    if @line is some(line) { "line {line}: {@problem}" } else { @problem }
  }
}
