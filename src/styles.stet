// Colors only repeat what the text says, so nothing is lost on a terminal that has none.
import extra/tui { Style }
import ./balance { Verdict }
import ./report

pub const plain = Style {}
pub const strong = Style { bold: true }
pub const muted = Style { dim: true }
pub const warning = Style { color: :red, bold: true }

pub table verdict(of: Verdict) -> Style {
  :passes                        => Style { color: :green }
  :incomplete                    => Style { color: :yellow }
  :wrong_type or :over_tolerance => Style { color: :red }
}

pub table line(kind: report.Kind) -> Style {
  :heading => strong
  :warning => warning
  :step    => plain
}
