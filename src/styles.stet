// The desk's colors, and its way of listing keys. No meaning is carried by color alone.
import extra/term_ui as ui
import extra/tui { Run, Style }

pub const plain = Style {}
pub const strong = Style { bold: true }
pub const muted = Style { dim: true }
pub const accent = Style { color: :cyan, bold: true }
pub const good = Style { color: :green }
pub const caution = Style { color: :yellow, bold: true }
pub const bad = Style { color: :red, bold: true }

pub data Hint { key: Text, action: Text }

pub fn hint(key: Str, action: Str) -> Hint { Hint { key, action } }

// Lines break only between hints, since the spaces inside one are non-breaking.
pub fn hints(items: [Hint]) {
  var runs = List<Run>()
  for item in items {
    if not runs.is_empty() { runs.push(Run { text: "  " }) }
    runs.push(Run { text: item.key, style: accent })
    runs.push(Run { text: " {item.action}".replace(" ", "\u{a0}") })
  }

  ui.styled_text(runs)
}

// This keeps its row while it's empty, so that the screen doesn't jump.
pub fn notice_line(notice: Str) {
  ui.text(if notice.is_empty() { " " } else { notice }, style: strong)
}
