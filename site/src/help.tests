import test_tabs { css, open_tab }

with test_tabs

test "the help explains what's kept, looking back and tying a number" {
  tab = open_tab("/")

  // The help can be opened during a look back too.
  if each(false, true) {
    for button in ["Rotate", "Look back"] { tab.click(button) }
  }

  tab.click("Help")
  for words in [
    "Unfinished tangles are kept",
    "Only one special is kept",
    "marks the slips",
    "Tie a number",
  ] {
    expect tab.has_text(css("dialog"), words)
  }
}
