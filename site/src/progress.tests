import test_tabs { BrowserTab }
import ./playing { open_pocket_watch, solve_pocket_watch, solved_count, status }

with test_tabs

type Step = answer | solve | reload | other_tab

// Pocket watch no. 1 is whole again after each step.
fn take_step(tab: BrowserTab, step: Step) -> BrowserTab {
  match step {
    :answer => tab.click("Answer")
    :solve => solve_pocket_watch(tab)
    :reload => tab.reload()
    :other_tab => return open_pocket_watch()
  }

  if step is :answer | :solve { tab.click("Mend all") }
  tab
}

test "a dial counts just when it was solved before its answer was seen, on any visit or tab" {
  set_time_limit(120s)
  first_tab = open_pocket_watch()
  var tab = first_tab, steps = List<Step>()
  for _ in 0..2 {
    step = Step.all[each(0..Step.all.size)]
    steps.push(step)
    tab = take_step(tab, step)
  }

  // The first tab may have been left open while the others were played.
  solve_pocket_watch(first_tab)
  counts = steps.first_where(step => step is :answer | :solve) != :answer
  expect solved_count(first_tab) == "{Int(counts)} solved at this level"
  expect status(first_tab).starts_with("That's one way.") == steps.has(:answer)
}
