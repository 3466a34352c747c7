import test_tabs { open_tab }
import ../steps { choose_project, exported, open_project, totals }

with test_tabs

test "the exports count a lost card, but not one that's only imagined lost" {
  tab = open_tab("/")
  tab.click("A001 is lost")
  tab.click("What if A002 is unreadable?")
  for item in ["Lined script, to print (HTML)", "Reshoot list (CSV)"] {
    text = exported(tab, item)
    expect text.contains("Card A001 lost") and not text.contains("Card A002 lost")
  }
}

test "a what-if doesn't reach the project file" {
  tab = open_tab("/")
  recorded = exported(tab, "Project file, to reopen (JSON)")
  tab.click("What if A002 is unreadable?")
  expect exported(tab, "Project file, to reopen (JSON)") == recorded and tab.downloads().size == 2
}

test "a project file carries the work to another browser" {
  tab = open_tab("/")
  tab.click("A002 is lost")
  other = open_tab("/", browser: "editor")
  open_project(other, exported(tab, "Project file, to reopen (JSON)"))
  expect totals(other) == "8 9 6"
  for step in ["Film", "Open the sample", "Cancel"] { other.click(step) }
  expect totals(other) == "8 9 6"
  for step in ["Film", "Open the sample", "Open"] { other.click(step) }
  expect totals(other) == "4 6 13"
}

test "any other file is refused" {
  tab = open_tab("/")
  choose_project(tab, `{"title":"x"}`)
  expect tab.is_visible("That isn't a project file from this page, or it's damaged.")
  expect tab.is_disabled("Undo")
}

test "a project file with one label on two cards, or a take twice on a card, is refused" {
  tab = open_tab("/")
  (written, repeated) = each(("A002", "A001"), (`"12A","number":2`, `"12A","number":1`))
  damaged = exported(tab, "Project file, to reopen (JSON)").replace(written, repeated)
  choose_project(tab, damaged)
  expect tab.is_visible("That isn't a project file from this page, or it's damaged.")
  expect tab.is_disabled("Undo")
}
