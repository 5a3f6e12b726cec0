import test_tabs { BrowserTab, css, wait }
import ../rules/chart { Chart }
import ../rules/shapes { chart_of, disc }
import ../steps { drag, open_chart }

with test_tabs

fn hail_field() -> Chart {
  chart_of(List.filled_by(60, n => (disc(2000 + 130 * (n % 10), 1675 + 130 * (n / 10), 40), 0.5)))
}

// How many tags are said to be left off.
fn left_off(tab: BrowserTab) -> Int {
  tab.texts(css(".left-off")).sum(note => note.cut(' ').0.to_int() else panic("it has no number"))
}

test "in a hail field, no tag covers another or a dent, and the rest are counted" {
  tab = open_chart(hail_field())
  tab.resize(1280, 800)
  sheet = each("#sheet", ".report .sheet")
  tab.set_printing(sheet != "#sheet")
  tags = tab.bounding_boxes(css("{sheet} .tag"))
  dents = tab.bounding_boxes(css("{sheet} [data-turn='0'] .outline"))
  for tag in tags {
    expect tags.count(other => other.overlaps(tag)) == 1
    expect not dents.any(dent => dent.overlaps(tag))
  }

  expect dents.size == 60 and tags.size >= 10 and tags.size + left_off(tab) == 60
  expect tab.count(css(".register-table tbody tr")) == 60
}

test "a dent in the thick of a hail field has its tag once it's chosen" {
  tab = open_chart(hail_field())
  tab.resize(1280, 800)
  tag = css("#sheet .tag", text: "D25 !")
  expect tab.count(tag) == 0
  drag(tab, [(2520, 1935)])
  expect tab.is_visible(tag) and tab.count(css("#sheet .tag")) + left_off(tab) == 60
}

test "zooming in on a hail field makes room for every tag in view" {
  tab = open_chart(hail_field())
  tab.resize(1280, 800)
  expect left_off(tab) > 0
  tab.click("Zoom in")
  tab.click(css(".entries button", showing: "D25"))
  wait(1s)
  expect left_off(tab) == 0 and tab.count(css("#sheet .tag")) >= 40
}
