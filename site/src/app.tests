import test_tabs { css, open_tab, role }
import ./rules/cases { decided_chart }
import ./steps { drag, heading, open_chart, open_on_desktop, verdict }

with test_tabs

test "the first visit shows the example, with each entry colored by its verdict" {
  tab = open_tab("/")
  tones = List.filled_by(13, i => {
    tab.attribute(css("#sheet [data-turn='0'] [data-entry='{i + 1}']"), "class") else ""
  })

  expect tones.map(tone => tone.replace("mark ", "")) == [
    "recorded", "pass", "review", "review", "review", "review", "pass", "pass", "incomplete",
    "recorded", "review", "review", "pass",
  ]
}

test "an outline is drawn where it was measured" {
  tab = open_tab("/")
  drawn = tab.attribute(css("#sheet [data-turn='0'] [data-entry='1'] .outline"), "points")
  expect drawn == "2590,1900 2910,1900 2910,2100 2590,2100"
}

test "the rulers name the structure from nose to tail, and from seam to seam" {
  tab = open_tab("/")
  expect tab.texts(css("#sheet .frame-name")) == List.filled_by(13, i => "FR{i + 1}")
  expect tab.texts(css("#sheet .stringer-name")).join(" ")
    == "S8R S7R S6R S5R S4R S3R S2R S1R S1L S2L S3L S4L S5L S6L S7L S8L"
}

test "a tag gives the verdict without relying on color" {
  expect open_tab("/").texts(css("#sheet .tag")).join(", ")
    == "R1, D2 ✓, D3 !, D4 !, D5 !, D6 !, D7 ✓, D8 ✓, D9 ?, R10, D11 !, D12 !, D13 ✓"
}

test "the tags tell all six results apart" {
  expect open_chart(decided_chart()).texts(css("#sheet .tag")).join(", ")
    == "R1, D2 ✓, D3 △, D4 ✕, D5 ■, D6 ✕, D7 ✓, D8 ✓, D9 ?, R10, D11 !, D12 !, D13 ✓, R14"
}

test "the example in README.md runs as shown" {
  set_time_limit(120s)
  tab = open_on_desktop()
  tab.click("Dent")
  drag(tab, [(2500, 3500)])
  expect heading(tab) == "Dent D14"
  for (field, text) in [
    ("Aft of FR1", "730"), ("Around from seam", "1750"), ("Size along", "160"),
    ("Size around", "120"),
  ] {
    tab.type(field, text)
    tab.press("enter")
  }

  expect tab.texts(css(".location strong")) == ["FR2–FR3, S2R–S1R"]
  expect verdict(tab).starts_with("Depth missing")
  tab.type("Depth (mm)", "1.8")
  expect verdict(tab) == "Engineer review The dent is too deep."
  tab.type("Engineer's name or stamp", "ENG 12")
  tab.click(role(:button, "Repair required"))
  tab.click(role(:tab, "Register"))
  tab.set_printing(true)
  expect tab.texts(css(".register-table tbody tr", showing: "D14"))[0].starts_with(
    "D14 Repair required The dent is too deep. D14 is 1.80 mm deep (crown max 1.50). "
      + "A repair is ordered for D14."
  )
}

test "each screen fits a phone" {
  tab = open_tab("/")
  tab.resize(375, 740)
  for name in ["Damage", "Limits", "Register"] {
    tab.click(role(:tab, name))
    expect not tab.overflows_horizontally(css("html, .screen, .panel-body"))
  }
}

test "clicking and typing at random doesn't break the page" {
  set_time_limit(180s)
  open_tab("/").run_random_steps(60)
}
