// The setting diagram: the metal as it lies face up in the chase, which is the proof's mirror
// image.
import markup
import ./catalog { Pose }
import ./chase { Block, in_chase }
import ./drawing { face_svg, sheet }
import ./forme { Forme }
import ./geometry { Extent, Motion, Point, Rect, Turn, mirror }

table Metal | color: Str {
  ornament  | "#ffffff"
  spacer    | "#d5d9dc"
  title     | "#f3e3b5"
}

fn body_svg(rect: Rect, metal: Metal) -> Html {
  Extent { width, height } = rect.extent()
  """
    <rect class='{metal.name}' x='{rect.left}' y='{rect.top}' width='{width}' height='{height}'
      fill='{metal.color}' stroke='#444' stroke-width='0.3'/>

    """
}

// Writes along the longer side of a blank, as large as fits.
fn label_svg(rect: Rect, label: Str) -> Html {
  Extent { width, height } = rect.extent()
  size =
    min(5.0, min(1.5 * F64(max(width, height)) / F64(label.size), 0.8 * F64(min(width, height))))
  (x, y) = (F64(rect.left + rect.right) / 2.0, F64(rect.top + rect.bottom) / 2.0)
  angle = if height > width { -90 } else { 0 }
  """
    <text transform='translate({x} {y}) rotate({angle})' dy='0.35em' font-size='{size.to_fixed(2)}'
      text-anchor='middle' fill='#444'>{label}</text>

    """
}

// Marks the side that was the bottom when she described the block, to show which way it's turned.
fn foot_svg(upright: Extent, turn: Turn, rect: Rect) -> Html {
  // These are in tenths of a point, to put the mark just inside the edge.
  box = Extent { width: 10 * upright.width, height: 10 * upright.height }
  ends = [box.width / 5, box.width - box.width / 5].map(x => {
    end = Point { x, y: box.height - 7 }.moved(Motion { turn }, box).moved(mirror, box.turned(turn))
    "{F64(10 * rect.left + end.x) / 10.0} {F64(10 * rect.top + end.y) / 10.0}"
  })

  "<path class='foot' d='M {ends.join(" L ")}' stroke='#d0341c' stroke-width='0.8'/>\n"
}

fn block_svg(forme: Forme, block: Block) -> Html {
  (rect, upright) = (block.rect, forme.whole_case[block.pose.sort].face.extent)
  key = block.key else return "{body_svg(rect, :spacer)}{label_svg(rect, upright.text())}"
  face = face_svg(block.face, rect.left, rect.top)
  foot = foot_svg(upright, block.pose.turn, rect)
  radius = min(3.0, F64(min(rect.extent().width, rect.extent().height)) / 4.0)
  size = radius * min(1.5, 3.0 / F64("{key}".size))  // White digits only show on the disk.
  (x, y) = (F64(rect.left + rect.right) / 2.0, F64(rect.top + rect.bottom) / 2.0)
  """
    {body_svg(rect, :ornament)}<g color='#777'>
    {face}</g>
    {foot}<circle cx='{x}' cy='{y}' r='{radius}' fill='#17457a'/>
    <text x='{x}' y='{y}' dy='0.35em' font-size='{size}' text-anchor='middle'
      fill='#fff'>{key}</text>

    """
}

fn chase_svg(forme: Forme) -> List<Html> {
  // After the title's area and its label, each block is drawn once.
  claim result.size == 2 + forme.pieces.size
  claim every i, block in chase.blocks(forme) { identical(result[2 + i], block_svg(forme, block)) }

  title = in_chase(forme.panel.title, forme.panel)
  title_svg: List<Html> = [body_svg(title, :title), label_svg(title, "title {title.extent()}")]
  title_svg + chase.blocks(forme).map(block => block_svg(forme, block))
}

const margin = 16
const line_height = 9
const letter_width = 4  // a generous guess

fn note_svg(text: Str, left: Int, baseline: Int) -> Html {
  "<text x='{left}' y='{baseline}' font-size='6'>{text}</text>\n"
}

// Lists what to fetch from the case, with a picture of each ornament. Also returns the room it
// takes.
fn pick_list_svg(forme: Forme, left: Int) -> (List<Html>, Rect) {
  var drawn = List<Html>(), room = Rect { left, top: 0, right: left, bottom: 0 }
  widest =
    forme.ornaments().map(piece => forme.whole_case[piece.pose.sort].face.extent.width).max() else 0
  text_left = left + widest + 6
  for pick in chase.picks(forme) {
    sort = forme.whole_case[pick.sort]
    var height = line_height
    if not sort.is_spacer() {
      rect = sort.face.extent.at(left, room.bottom)
      drawn.push(block_svg(forme, Block(forme, Pose { sort: pick.sort, turn: :upright }, rect)))
      height = max(height, sort.face.extent.height + 3)
    }

    text = "{sort.name}: {pick.count} of {sort.quantity}"
    drawn.push(note_svg(text, text_left, room.bottom + height / 2 + 1))
    room.right = max(room.right, text_left + letter_width * text.char_count())
    room.bottom += height
  }

  (drawn, room)
}

pub fn diagram_svg(forme: Forme, caption: Str) -> Text {
  Extent { width, height } = forme.panel.extent
  (pick_list, room) = pick_list_svg(forme, width + margin)
  var notes: List<Text> = [
    "{caption}. {forme.panel.extent} points, drawn twice life size.",
    "Mirrored: set the metal face up, just as shown. Red marks each block's foot.",
  ]

  if forme.copies > 1 { notes.push("Set {forme.copies} copies.") }
  var drawn = chase_svg(forme) + pick_list, right = room.right
  for i, note in notes {
    drawn.push(note_svg(note, 0, (i - notes.size) * line_height))
    right = max(right, letter_width * note.char_count())
  }

  view = Rect {
    left: -margin,
    top: -margin - notes.size * line_height,
    right: right + margin,
    bottom: max(height, room.bottom) + margin,
  }

  sheet(caption, view, 2, ["<g font-family='sans-serif'>\n{drawn}</g>\n"])
}
