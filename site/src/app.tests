import test_tabs { css, open_tab, role, wait }
import ./job { Job }
import ./lane { Lane }
import ./machine { Machine }
import ./road { Edit }
import ./screen { headline, open_job, orders, pick, tick }
import ./span { Span }

with test_tabs

test "the example in README.md runs as it's shown" {
  tab = open_tab("/")
  expect headline(tab).starts_with("Grader 12 runs out of stakes in 0.4 days.")
  expect orders(tab)[0] == "Stake 145+00 – 148+50"
  tick(tab, 1)
  tick(tab, 1)
  expect headline(tab).starts_with("Trimmer 3 runs out of stakes in 1.6 days.")
  tab.click("Log the day")
  expect tab.value("Grader 12 got to") == "149+50"
  tab.click("Mark it built")
  expect headline(tab).starts_with("Trimmer 3 runs out of stakes in 0.6 days.")
  expect orders(tab)[0] == "Check 139+00 – 145+00"
}

test "the help opens by its key, and lists the others" {
  tab = open_tab("/")
  tab.press("?")
  expect tab.has_text(css("dialog"), "Redo")
}

test "the page and its dialogs fit a phone" {
  tab = open_tab("/")
  tab.resize(360, 740)
  for name in ["Machines", "Diary", "Board"] {
    tab.click(role(:tab, name))
    expect not tab.overflows_horizontally(css("html"))
  }

  for button in [
    "Log the day",
    "Design change",
    "Change Paver 1",
    "Open Left base 139+00 – 145+00",
  ] {
    tab.click(button)
    expect not tab.overflows_horizontally(css("dialog"))
    tab.press("escape")
  }

  pick(tab, "Change the ends…")
  expect not tab.overflows_horizontally(css("dialog"))
}

test "the printout is the crew's list" {
  tab = open_tab("/")
  expect tab.is_visible("Log the day") and tab.is_visible("Board")
  tab.set_printing(true)
  expect tab.is_visible("Stake 145+00 – 148+50")
  expect not tab.is_visible("Log the day") and not tab.is_visible("Board")
}

test "clicking and typing at random never breaks the page" {
  set_time_limit(120s)
  open_tab("/").run_random_steps(120)
}

test "a twenty-mile job with hundreds of cards opens and can be changed" {
  set_time_limit(120s)
  var long = Job("Interstate", :feet, Span.between(0, 105_600))
  for lane in Lane.all {
    long.place(Machine { lane, name: "Rig {Int(lane)}", position: 0, pace: 2000 })
    for n in 0..40 {
      span = Span.between(n * 2000, n * 2000 + 1000 - Int(lane) * 100)
      long.make(Edit { lanes: [lane], span, change: :move(:requested, :staked) }, Clock.now())
      long.make(Edit { lanes: [lane], span, change: :move(:staked, :checked) }, Clock.now())
    }
  }

  tab = open_job(long)
  expect tab.count(css(".face")) == 480
  expect tab.texts(css(".headline p")) == [
    "Rig 1 runs out of subgrade now",
    "Left subgrade at 0+00 won't be built in time.",
    "Rig 5 is the first to run out of stakes, in 0.2 days. Right subgrade at 5+00 needs staking.",
  ]
  tab.click("Mark task 1 staked")
  expect headline(tab).ends_with("at 5+00 is staked, but not checked.")
}

test "a double click or tap on any button that moves work forward makes one change" {
  button = css(
    each(
      ".tomorrow li:nth-child(1) .done",
      ".tomorrow li:nth-child(2) .done",
      ".column[data-status=requested] li:first-child .forward",
      ".column[data-status=staked] li:first-child .forward",
      ".column[data-status=checked] li:first-child .forward",
    )
  )

  tab = open_tab("/")
  if each(false, true) {
    tab.double_click(button)
  } else {
    tab.tap(button)
    wait(100ms)
    tab.tap(button)
  }

  tab.click("Undo")
  expect tab.is_disabled("Undo") and tab.count(css("dialog")) == 0
}

test "a form that's saved as it opened changes nothing" {
  tab = open_tab("/")
  machines = ["Grader 14", "Trimmer 3", "Paver 1", "Grader 9", "Grader 12"]
  for button in machines.map(name => "Change {name}") + ["Crew settings"] {
    tab.click(button)
    tab.click("Save")
    expect tab.is_disabled("Undo")
  }

  pick(tab, "Rename…")
  tab.click("Save")
  expect tab.is_disabled("Undo") and tab.count(css("dialog")) == 0
}
