// Draws faces as SVG, and the proof: the panel as it will print, at its true size.
import markup
import ./curves { path_text, to_points }
import ./face { Face }
import ./forme { Forme }
import ./geometry { Extent, Rect }

// Draws a face in the current color. It's cut off at the block's edges, as the metal is.
pub fn face_svg(face: Face, left: Int, top: Int) -> Html {
  var marks = List<Html>()
  for stem in face.stems {
    marks.push(
      "<path d='{path_text([stem.curve])}' fill='none' stroke='currentColor' stroke-width='{to_points(stem.weight)}'/>"
    )
  }

  for leaf in face.leaves { marks.push("<path d='{path_text(leaf)}'/>") }
  for dot in face.dots {
    (x, y) = (to_points(dot.center.x), to_points(dot.center.y))
    marks.push("<circle cx='{x}' cy='{y}' r='{to_points(dot.radius)}'/>")
  }

  Extent { width, height } = face.extent
  "<svg x='{left}' y='{top}' width='{width}' height='{height}'>{marks}</svg>\n"
}

// A whole SVG file that shows `view`, enlarged `scale` times.
pub fn sheet(caption: Str, view: Rect, scale: Int, body: [Html]) -> Text {
  Extent { width, height } = view.extent()
  page: Html = """
    <svg xmlns='http://www.w3.org/2000/svg' width='{width * scale}pt' height='{height * scale}pt'
      viewBox='{view.left} {view.top} {width} {height}'
      fill='currentColor' fill-rule='evenodd' stroke-linecap='round'>
    <title>{caption}</title>
    <rect x='{view.left}' y='{view.top}' width='{width}' height='{height}' fill='#fdfaf2'/>
    {body}</svg>

    """
  page.xml()
}

// A stand-in for her own type, sized by a generous guess at the letters' widths.
fn title_svg(area: Rect, lines: [Text]) -> List<Html> {
  longest = lines.map(line => line.char_count()).max() else return []
  Extent { width, height } = area.extent()
  size = min(F64(width) / (0.7 * F64(longest + 2)), F64(height) / (1.3 * F64(lines.size + 1)))
  x = F64(area.left + area.right) / 2.0
  var drawn = List<Html>()
  for i, line in lines {
    lines_below_middle = F64(i) - F64(lines.size - 1) / 2.0
    y = F64(area.top + area.bottom) / 2.0 + size * (1.3 * lines_below_middle + 0.33)
    drawn.push("""
      <text x='{x}' y='{y.to_fixed(2)}' font-size='{size.to_fixed(2)}' font-family='serif'
        text-anchor='middle' fill='#a32a1c'>{line}</text>

      """)
  }

  drawn
}

const margin = 24

// Each ornament is drawn once, in its place and as its pose prints.
fn ornaments_svg(forme: Forme) -> List<Html> {
  claim result.size
    == forme.pieces.count(piece => not forme.whole_case[piece.pose.sort].is_spacer())
  claim every i, piece in forme.ornaments() {
    identical(result[i], face_svg(forme.face(piece.pose), piece.rect.left, piece.rect.top))
  }

  forme.ornaments().map(piece => face_svg(forme.face(piece.pose), piece.rect.left, piece.rect.top))
}

pub fn proof_svg(forme: Forme, caption: Str, title: [Text]) -> Text {
  Extent { width, height } = forme.panel.extent
  view = Rect { left: -margin, top: -margin, right: width + margin, bottom: height + margin }
  sheet(caption, view, 1, ornaments_svg(forme) + title_svg(forme.panel.title, title))
}
