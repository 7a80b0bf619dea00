import test_tabs { BrowserTab, css, open_blank_tab, open_tab, wait }
import ./helpers {
  choose, figures, moves_on, open_workshop, painted_on, plant, play, says_free, shows, total_on,
}

with test_tabs

test "a round is as it was left, and its moves can be undone and count toward the score" {
  tab = open_tab("/")
  choose(tab, 5)
  play(tab, "RT")
  left = painted_on(tab)
  choose(tab, 2)
  play(tab, "R")
  expect shows(tab, 1, -1, 1)
  choose(tab, 5)
  expect shows(tab, 3, 1, 2) and moves_on(tab) == 2 and painted_on(tab) == left
  tab.reload()
  expect moves_on(tab) == 2 and painted_on(tab) == left
  tab.click("Undo")
  wait(1.5s)
  expect shows(tab, 2, -1, 2) and moves_on(tab) == 1

  play(tab, "TRTT")
  expect tab.is_visible("It took 5 moves, and can't be done in fewer.")
  tab.reload()
  expect tab.is_visible("Order 1 of 12") and total_on(tab) == "3 of 36 dumplings"
  choose(tab, 5)
  expect shows(tab, 2, 2, 1) and moves_on(tab) == 0
  choose(tab, 2)
  expect shows(tab, 1, -1, 1) and moves_on(tab) == 1
}

test "a move is kept while the carts are still moving, and so is an Undo, even of a win" {
  tab = open_tab("/")
  for key in ["r", "r", "t", "u"] { tab.press(key) }

  tab.reload()
  expect shows(tab, 4, -1, 1) and moves_on(tab) == 2 and total_on(tab) == "2 of 36 dumplings"
}

test "the workshop keeps its tangle until Start over, which wipes no other round" {
  tab = open_workshop()
  play(tab, "TTRT")
  tab.reload()
  expect shows(tab, 3, 1, 2) and figures(tab) == ["4", "3"]
  tab.click("Make it a puzzle")
  expect tab.address() == "/?tangle=TTRT" and moves_on(tab) == 0
  choose(tab, 3)
  play(tab, "T")
  tab.click("Tie your own")
  expect shows(tab, 3, 1, 2) and figures(tab) == ["4", "3"]
  tab.click("Start over")
  tab.reload()
  expect figures(tab) == ["0", "0"]
  choose(tab, 3)
  expect shows(tab, 3, 1, 0) and moves_on(tab) == 1
}

test "the workshop is kept at zero, and its pull isn't" {
  tab = open_workshop()
  play(tab, "TRT")
  tab.click("Pull them tight")
  wait(5s)
  expect shows(tab, 0, 0, 1)
  tab.reload()
  expect shows(tab, 2, 0, 1) and figures(tab) == ["3", "2"]
  expect tab.has_text(css(".workshop"), "The lines are free.") and tab.is_enabled("Pull them tight")
}

test "the special that's kept is the last one with a move, and its link has none of them" {
  tab = open_tab("/?tangle=TTT")
  play(tab, "RT")
  tab.reload()
  tab.click("Copy the link")
  expect shows(tab, 4, 2, 3) and moves_on(tab) == 2
  expect (tab.copied() else "").ends_with("?tangle=TTT")
  expect tab.has_text(css(".ticket"), "a friend can try it from the start")
  choose(tab, 8)
  expect moves_on(tab) == 0
  tab.visit("/?tangle=TT")
  tab.visit("/?tangle=TTT")
  expect moves_on(tab) == 2
  tab.visit("/?tangle=TT")
  play(tab, "R")
  tab.visit("/?tangle=TTT")
  expect shows(tab, 3, 3, 1) and moves_on(tab) == 0
}

test "a home-made puzzle with a full turn in it keeps its moves through a reload" {
  tab = open_workshop()
  play(tab, "TRRRRT")
  tab.click("Make it a puzzle")
  play(tab, "RT")
  tab.reload()
  expect shows(tab, 3, 1, 2) and figures(tab) == ["2", "5", "3"]
}

test "taking moves back in one special doesn't wipe the one that has replaced it" {
  (first, second) = (open_tab("/?tangle=TTT"), open_tab("/?tangle=TT"))
  play(first, "RT")
  play(second, "R")
  first.click(each("Undo", "Start over"))
  second.reload()
  expect moves_on(second) == 1
}

test "two tabs keep each other's rounds, and the later change to one that they share" {
  (first, second) = (open_tab("/"), open_tab("/"))
  choose(first, 5)
  choose(second, 4)
  first.click("Rotate")
  second.click("Rotate")
  third = open_tab("/")
  choose(third, 5)
  expect shows(third, 2, -1, 2) and moves_on(third) == 1
  choose(third, 4)
  expect shows(third, 3, -2, 1) and moves_on(third) == 1

  play(third, "RRR")
  play(second, "T")
  third.close()
  choose(first, 4)
  expect shows(first, 4, -1, 1) and moves_on(first) == 2
}

test "moves that need too much rope or reach zero are dropped, and the scores stay" {
  set_time_limit(120s)
  tab = open_blank_tab()
  tab.store(:local, "dumpling-lines.scores", `{"fewest_moves":{"shumai":1}}`)
  plant(tab, "khinkali", "TTT", "T".repeat(28))
  plant(tab, "jiaozi", "T", "RT")
  plant(tab, "mandu", "TT", "RT")
  tab.visit("/")
  wait(2s)
  expect shows(tab, 1, 1, 1) and moves_on(tab) == 0 and not says_free(tab)
  choose(tab, 8)
  expect shows(tab, 3, 3, 1) and moves_on(tab) == 0 and not says_free(tab)
  choose(tab, 5)
  expect moves_on(tab) == 2 and total_on(tab) == "3 of 36 dumplings"
}

test "moves that can't be read are dropped, and cost no other round its own" {
  tab = open_blank_tab()
  plant(tab, "mandu", "TT", "RT")
  damaged = each(
    "soup",
    "null",
    `{"start":"TTRTRT","moves":7}`,
    `{"start":"TTRTRT","moves":["rotate","stir"]}`,
    `{"start":"TT","moves":["rotate"]}`,
  )
  tab.store(:local, "dumpling-lines.kept.shumai", damaged)
  tab.visit("/")
  expect figures(tab) == ["0", "1", "4"]
  play(tab, "R")
  tab.reload()
  expect figures(tab) == ["1", "1", "4"]
  choose(tab, 5)
  expect moves_on(tab) == 2
}

test "a visit goes on with an order that's being played again, but not once it's finished" {
  tab = open_tab("/")
  play(tab, "T")
  choose(tab, 1)
  tab.reload()
  expect tab.is_visible("Order 1 of 12")
  tab.click("Twist")
  tab.reload()
  expect tab.is_visible("Order 2 of 12")
}

test "a link decides what opens, and after a special or a bad link it's the first order left" {
  tab = open_tab("/")
  play(tab, "R")
  tab.click("Tie your own")
  tab.visit("/?tangle=TT")
  expect tab.is_visible("Tonight's special")
  tab.visit("/")
  expect tab.is_visible("Order 1 of 12") and moves_on(tab) == 1

  tab.click(each("Tie your own", "Mandu, 0 of 3 dumplings"))
  tab.visit("/?tangle=soup")
  wait(100ms)
  expect tab.is_visible("Order 1 of 12") and moves_on(tab) == 1
  expect tab.has_text(css(".toast"), "isn't a tangle")
}

test "with two tabs, a visit opens on the round that was last opened or played" {
  (first, second) = (open_tab("/"), open_tab("/"))
  choose(first, 5)
  choose(second, 4)
  expect open_tab("/").is_visible("Order 4 of 12")
  first.click("Rotate")
  first.reload()
  expect first.is_visible("Order 5 of 12")
}

test "a visit opens on the first order left, if what was last open can't be read" {
  tab = open_tab("/")
  choose(tab, 5)
  tab.store(:local, "dumpling-lines.kept.last-open", each("soup", "special"))
  tab.reload()
  expect tab.is_visible("Order 1 of 12")
}

test "if the browser stores nothing, the game plays, and keeps its rounds for the visit" {
  tab = open_blank_tab()
  tab.set_storage_full(true)
  tab.visit("/")
  play(tab, "RR")
  choose(tab, 2)
  choose(tab, 1)
  expect moves_on(tab) == 2 and tab.stored_keys(:local).is_empty()
  play(tab, "T")
  expect says_free(tab)
  choose(tab, 1)
  expect moves_on(tab) == 0
}

test "a change that the browser refused gives way to a later one, from either tab" {
  (first, second) = (open_tab("/"), open_tab("/"))
  play(first, "R")
  first.set_storage_full(true)
  play(first, "R")
  choose(first, 2)
  choose(first, 1)
  expect moves_on(first) == 2
  first.set_storage_full(false)
  is_own_change = each(false, true)
  if is_own_change { first.click("Undo") } else { play(second, "RRR") }
  choose(first, 2)
  choose(first, 1)
  expect moves_on(first) == if is_own_change { 1 } else { 3 }
}

test "a round with all 30 crossings and a thousand rotations opens with every move" {
  set_time_limit(120s)
  tab = open_blank_tab()
  plant(tab, "shumai", "TTRTRT", "R" + "T".repeat(26) + "R".repeat(999))
  tab.visit("/")
  expect shows(tab, 30, -1, 27) and moves_on(tab) == 1026
  tab.click("Undo")
  tab.reload()
  expect shows(tab, 30, 27, 1) and moves_on(tab) == 1025
}
