import test_tabs { BrowserTab, css, role }
import ./helpers { close_behind, fast_paver, second_paver }
import ./screen { headline, open_job }

with test_tabs

fn stops(tab: BrowserTab, card: Str) -> List<Text> {
  tab.texts(css(".face:has([aria-label='Open {card}']) .stops"))
}

test "a paver that outruns its base stalls for that, which the base's card and the table say" {
  tab = open_job(fast_paver())
  expect stops(tab, "Left base 129+00 – 139+00") == ["Stops Paver 1 in 1.6 days"]
  expect stops(tab, "Left paving 110+00 – 180+00") == []

  // The first stall is for stakes, so it's only given once.
  expect headline(tab)
    == "Grader 12 runs out of stakes in 0.4 days. Right subgrade at 145+00 needs staking."
  tab.click(role(:tab, "Machines"))
  expect tab.texts(css("tbody tr:nth-child(3) td"))
    == ["Paver 1", "Left paving", "110+00", "1,500 ft", "135+00", "Needs base in 1.6 days"]
}

test "a first stall for the layer below comes with the soonest for stakes" {
  tab = open_job(second_paver())
  expect headline(tab)
    == "Paver 2 runs out of stakes in 0.8 days. Right paving at 112+00 needs staking."
  tab.click("Open Right base 112+00 – 118+00")
  tab.click("Send 600 ft back for rework")
  expect tab.texts(css(".headline p")) == [
    "Paver 2 runs out of base in 0.8 days",
    "Right base at 112+00 won't be built in time.",
    "Trimmer 3 is the first to run out of stakes, in 1.6 days. Left base at 139+00 is staked, but not checked.",
  ]
  expect stops(tab, "Right base 112+00 – 118+00") == ["Stops Paver 2 in 0.8 days"]
  expect stops(tab, "Right paving 112+00 – 118+00") == []
}

test "reaching new ground just as the morning comes isn't a stall, but any sooner is" {
  expect headline(open_job(close_behind(600))).starts_with("Nothing will stall.")
  tab = open_job(close_behind(601))
  expect headline(tab)
    == "Trimmer runs out of subgrade in 0.9 days. Left subgrade at 24+00 won't be built in time."
  expect stops(tab, "Left subgrade 0+00 – 24+00") == ["Stops Trimmer in 0.9 days"]
}
