import test_tabs { wait }
import ./helpers { guess_travel, pass_rounds, start_shift, text_of }

with test_tabs

test "the ratios appear one by one as the machine runs" {
  tab = start_shift()
  pass_rounds(tab, 2)
  tab.press("up")
  tab.press("enter")
  wait(1s)
  expect text_of(tab, ".tag-ratio") == "×4/3" and text_of(tab, "td.stage-ratio") == "×4/3"
  wait(1500ms)
  expect text_of(tab, ".tag-ratio") == "×4/3 | ×1/3"
}

test "each stage gives its teeth, its ratio and the travel so far" {
  tab = start_shift()
  pass_rounds(tab, 9)
  guess_travel(tab, 75)
  expect text_of(tab, ".stage-name")
    == "Crossed belt | Gears, shared axle | Gears, from the idler | Open belt | Gears, shared axle"
  expect text_of(tab, ".ledger small")
    == "15 drives 20, reverses | 36 drives 45, reverses | 45 drives 30, reverses"
      + " | 20 drives 12, same way | 20 drives 40, reverses"
  expect text_of(tab, "td.stage-ratio") == "×3/4 | ×4/5 | ×3/2 | ×5/3 | ×1/2"
  expect text_of(tab, ".tag-ratio") == text_of(tab, "td.stage-ratio")
  expect text_of(tab, ".tag-number") == "1 | 2 | 3 | 4 | 5"
  expect text_of(tab, "td.so-far") == "3/4 ↺ | 3/5 ↻ | 9/10 ↺ | 3/2 ↺ | 3/4 ↻"
}
