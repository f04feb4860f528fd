import test_tabs { BrowserTab, css, open_blank_tab, open_tab, wait }

import ./helpers { box, line, point, solid }
import ./page_helpers { chosen_detail, copied_link, draw, open_with }

with test_tabs

test "the detail outlasts a reload and a blank plate" {
  tab = open_tab("/")
  tab.click("By hand")
  tab.reload()
  expect chosen_detail(tab) == "By hand"
  tab.click("Compass template")
  expect tab.texts(css(".summary")) == ["216 arcs on 7 sheets"]
  tab.click("Close")
  tab.click("Blank plate")
  expect chosen_detail(tab) == "By hand"
}

// Something that a person can do, in their first tab or in a second one.
type Step = choose(Detail) | choose_elsewhere(Detail) | draw(u8) | make_solid | raise | undo
type Steps = List<Step> where it.size <= 5

fn take_step(tab: BrowserTab, step: Step) {
  match step {
    :choose(detail) => tab.click(detail.title)
    :choose_elsewhere(detail) => {
      other = open_tab("/")
      other.click(detail.title)
      wait(200ms)
      other.close()
    }
    :draw(n) => draw(tab, [(300, 300), (500 + Int(n), 320), (400, 500), (300, 300)])
    :make_solid => tab.click("Make loops solid")
    :raise => tab.press("]")
    :undo => tab.press("ctrl+z")
  }
}

// The arcs and needles of each sheet of the template.
fn template_of(tab: BrowserTab) -> List<List<Text?>> {
  tab.click("Compass template")
  sheets = List.filled_by(tab.count(css(".sheet")), i => {
    [".arcs", ".needles"].map(part => tab.attribute(css(".sheet:nth-child({i + 1}) {part}"), "d"))
  })

  tab.click("Close")
  sheets
}

test "whatever was done, a reload or a link gives the same sheets" (steps: Steps, theirs: Detail) {
  set_time_limit(120s)
  tab = open_with([solid(box(400, 400, 600, 600)), line(point(300, 500), point(700, 500), -100)])
  for step in steps { take_step(tab, step) }
  had = template_of(tab)
  expect not had.is_empty()

  friend = open_blank_tab(browser: "friend")
  friend.set_reduced_motion(true)
  friend.visit("/")
  friend.click(theirs.title)
  friend.visit(copied_link(tab))
  expect template_of(friend) == had
  for visitor in [tab, friend] {
    visitor.reload()
    expect template_of(visitor) == had
  }
}
