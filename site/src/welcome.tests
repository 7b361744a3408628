import test_tabs { BrowserTab, css, open_tab }
import ./helpers { pass_rounds }

fn wheels_shown(tab: BrowserTab) -> List<Int> {
  List.filled_by(49, teeth => tab.count(css(".spin[data-teeth='{teeth}']")))
}

test "the first screen doesn't run bench 36's last machine" with test_tabs {
  tab = open_tab("/?bench=36")
  on_show = wheels_shown(tab)
  tab.click("Turn the sound off")
  tab.click("Start a shift")
  pass_rounds(tab, 9)
  expect wheels_shown(tab) != on_show
}
