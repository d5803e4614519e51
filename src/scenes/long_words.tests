// Long words with no space to break at, such as links.
import test_tabs { BoundingBox, BrowserTab, css }
import server/scenarios
import ../confirmations { leaving }
import ../main { play }
import ./budget { Budgeted, set_up_two_lifetimes }

with scenarios, test_tabs

const link = "https://docs.example.com/document/d/1BxiMVs0XRA5nFMdKvBdBZjgmUUqptlbs74OgvE2upms/edit"
const renewed = ["A budget is set aside", "A signing date is set"]

fn is_within(inner: BoundingBox, outer: BoundingBox) -> Bool {
  inner.x >= outer.x and inner.x + inner.width <= outer.x + outer.width
}

// A test's click would scroll to a button that a person can't reach, so this looks first.
fn try_button(tab: BrowserTab, label: Str) {
  expect is_within(tab.bounding_box(label), tab.bounding_boxes(css(".stage"))[0])
  tab.click(label)
  expect tab.count(css("dialog[open]")) == 1
  tab.click("Cancel")
}

test "a link in a note can be read, and leaves its fact's buttons in reach" {
  set_time_limit(2m)
  play(() => {
    Budgeted { ann, fleet, dana, .. } = set_up_two_lifetimes()
    tab = ann.open_tab("/deals/{fleet}")
    tab.click("Still holds: Dana")
    tab.type("Note", link)
    tab.click("Record it")
    expect tab.texts(css(".note")) == [link, link]

    for width in [360, 390, 1280, 1920] {
      tab.resize(width, 800)
      expect not tab.overflows_horizontally(css("html, .stage, .note"))
      for fact in renewed {
        try_button(tab, "Who else? {fact}")
        try_button(tab, "Ask again: Dana, {fact}")
        try_button(tab, "Withdraw Dana: {fact}")
      }
    }

    ann.send(leaving(fleet, dana))
    tab.reload()
    for width in [360, 390, 1280, 1920] {
      tab.resize(width, 800)
      for fact in renewed { try_button(tab, "Says who? {fact}") }
    }
  })
}
