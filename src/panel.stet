// The rectangle to fill, the room in it for a title, and the symmetries that they allow.
import ./geometry { Extent, Motion, Rect, Turn, mirror }

pub table Symmetry | label: Str {
  four_way         | "four-way"
  half_turn        | "half-turn"
  left_right       | "left-right"
  eight_way        | "eight-way"
  pinwheel         | "pinwheel"
  top_bottom       | "top-bottom"
}

pub Symmetry is Shown {
  fn text(self) -> Text { @label }
}

pub Symmetry is FromText {
  misfit = "must be left-right, top-bottom, four-way, half-turn, pinwheel or eight-way"
  fn read(text: Str) -> Symmetry? {
    try Symmetry.all.first_where(symmetry => symmetry.label == text)
  }
}

// Every motion that leaves a design of this symmetry unchanged, starting with the one that does
// nothing.
pub fn Symmetry.motions(self) -> List<Motion> {
  flip = Motion { is_mirrored: true, turn: :half }
  turns = Turn.all.map(turn => Motion { turn })
  match self {
    :left_right => [Motion {}, mirror]
    :top_bottom => [Motion {}, flip]
    :half_turn => [Motion {}, Motion { turn: :half }]
    :four_way => [Motion {}, mirror, flip, Motion { turn: :half }]
    :pinwheel => turns
    :eight_way => turns + Turn.all.map(turn => Motion { is_mirrored: true, turn })
  }
}

pub type Panel { pub readonly extent: Extent, pub readonly title: Rect }
  claim 0 <= @title.left and @title.right <= @extent.width
  claim 0 <= @title.top and @title.bottom <= @extent.height

pub table PanelError | message: Str {
  title_outside      | "the title doesn't fit inside the panel"
  odd_width          | "to center the title, its width and the panel's must be both even or both odd"
  odd_height         | "to center the title, its height and the panel's must be both even or both odd"
}

// The title is centered from side to side, and from top to bottom too if `title_top` is none.
pub fn Panel.new(extent: Extent, title: Extent, title_top: Int? = none) -> Panel {
  claim if succeeds {
    result.extent == extent
      and result.title.right - result.title.left == title.width
      and result.title.bottom - result.title.top == title.height
      and result.title.left == extent.width - result.title.right
      and result.title.top == (title_top else (extent.height - result.title.bottom))
  }

  spare_width = extent.width - title.width
  spare_height = extent.height - title.height
  top = title_top else (spare_height / 2)
  if spare_width < 0 or not (0 <= top <= spare_height) { fail PanelError.title_outside }
  if spare_width % 2 != 0 { fail PanelError.odd_width }
  if title_top is none and spare_height % 2 != 0 { fail PanelError.odd_height }
  Panel { extent, title: title.at(spare_width / 2, top) }
}

pub fn Panel.bounds(self) -> Rect {
  Rect { left: 0, top: 0, right: @extent.width, bottom: @extent.height }
}

// Whether a block here would be inside the panel and clear of the title.
pub fn Panel.has_room_for(self, rect: Rect) -> Bool {
  @bounds().encloses(rect) and not @title.overlaps(rect)
}

// The lengths that rows and columns of metal have to make up.
pub fn Panel.spans(self) -> List<Int> {
  var lengths: List<Int> = [@title.left, @title.top, @extent.height - @title.bottom]
  if @title.extent().height < @extent.height { lengths.push(@extent.width) }
  if @title.extent().width < @extent.width { lengths.push(@extent.height) }
  lengths
}

pub fn Panel.is_unchanged_by(self, motion: Motion) -> Bool {
  @extent.turned(motion.turn) == @extent and @title.moved(motion, @extent) == @title
}

pub fn Panel.allows(self, symmetry: Symmetry) -> Bool {
  symmetry.motions().all(motion => @is_unchanged_by(motion))
}
