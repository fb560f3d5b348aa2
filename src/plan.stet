// A plan says in words where ornaments go, so that she can alter a design or write her own.
import ./case { Sort }
import ./forme { Forme, Piece }
import ./panel { Panel, Symmetry }

fn options_text(panel: Panel, symmetry: Symmetry) -> Text {
  title = panel.title
  is_centered = title.top + title.bottom == panel.extent.height
  title_top = if is_centered { "" } else { " --title-top {title.top}" }
  "--panel {panel.extent} --title {title.extent()}{title_top} --symmetry {symmetry}"
}

fn ornament_text(sorts: [Sort], piece: Piece) -> Text {
  Piece { pose, rect } = piece
  turn = if pose.turn is :upright { "" } else { " turn {pose.turn.degrees}" }
  "set {sorts[pose.sort].name} at {rect.left} {rect.top}{turn}"
}

// The plan that's saved with a design.
pub fn text_of(forme: Forme, symmetry: Symmetry) -> Text {
  var text = "# {options_text(forme.panel, symmetry)}\n"
  for piece in forme.ornaments().sorted_by(each => (each.rect.top, each.rect.left)) {
    text.add("{ornament_text(forme.sorts, piece)}\n")
  }

  text
}
