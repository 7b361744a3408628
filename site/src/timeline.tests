import test_tabs { BrowserTab, css }
import ./helpers { guess_meeting, pass_rounds, start_shift, text_of }

fn dot_at(tab: BrowserTab, row: Int, x: Int) -> Bool {
  tab.count(css(".row-{row} .return[cx='{x}']")) == 1
}

test "a wheel comes back once for each of its own turns" {
  expect returns(Ratio(-3, 2), Ratio(2)) == [Ratio(2, 3), Ratio(4, 3), Ratio(2)]
  expect returns(Ratio(2, 3), Ratio(7, 5)).is_empty()
}

// Round 7's marked wheels make 3/2 and 2 turns for each of the crank's. Four turns of the crank
// span the chart, so each is 57 wide, from 62.
test "the chart has each mark's returns, which only coincide at the answer" with test_tabs {
  tab = start_shift()
  pass_rounds(tab, 6)
  guess_meeting(tab, 4)
  expect text_of(tab, ".timeline .label") == "crank | 36 teeth | 27 teeth"
  expect text_of(tab, ".turn") == "0 | 1 | 2 | 3 | 4" and text_of(tab, ".pinned") == "4"
  expect tab.count(css(".row-0 .return")) == 3 and [100, 138, 176].all(x => dot_at(tab, 0, x))
  expect tab.count(css(".row-1 .return")) == 4 and [119, 176].all(x => dot_at(tab, 1, x))
  tab.type("Turn the crank by hand", "240")
  expect tab.count(css(".row-0 .return")) == 1 and tab.count(css(".together")) == 0
}
