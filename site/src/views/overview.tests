import json
import test_tabs { css, open_tab }
import ../rules/production { Production }
import ../steps { harbor_office, open_with_unshot_scenes, totals, verdicts }

with test_tabs

test "the lines of a scene with no takes say Not shot, and have a fourth total" {
  set_time_limit(120s)
  tab = open_with_unshot_scenes()
  expect verdicts(tab, 0, [1, 2]) + verdicts(tab, 5, [1]) == List.filled(3, "Not shot")
  expect tab.count(css(".frame.not-shot")) == 3 and tab.count(css(".frame.unseen")) == 4
  expect tab.is_visible("Scene 16, line 1: Not shot")
  expect totals(tab) == "4 6 13 3" and tab.texts(css(".totals dt"))[3] == "Not shot"
}

test "all four totals can be read on a phone" {
  tab = open_tab("/")
  tab.resize(each(320, 390), 800)
  tab.store(:unsent, "film", json.encode(Production(harbor_office)))
  expect totals(tab) == "0 0 0 2"
  for part in ["html", ".overview", ".totals"] { expect not tab.overflows_horizontally(css(part)) }
}
