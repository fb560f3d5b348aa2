import ./geometry { Extent }

fn size(width: Int, height: Int) -> Extent { Extent { width, height } }

test "the options give the title's top only if it isn't centered" {
  expect options_text(Panel(size(48, 36), size(24, 12), 12), :four_way)
    == "--panel 48x36 --title 24x12 --symmetry four-way"
  top = each(0, 12, 13)
  expect options_text(Panel(size(48, 37), size(24, 12), top), :left_right)
    == "--panel 48x37 --title 24x12 --title-top {top} --symmetry left-right"
}
