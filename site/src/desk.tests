// Long sessions, in which choosing scenes is mixed with changing what's allowed. The whole page is
// compared with the model after every step.
import random { Rng }
import test_tabs { BrowserTab, css, open_tab }
import ./testing/comparisons { expect_coverage, expect_in_use, expect_pairs, expect_tasks }
import ./testing/model { Model }
import ./testing/readings { ids_named }

with test_tabs

type Move =
  | choose_pair
  | take_step
  | remove
  | sharpness
  | days_before
  | days_after
  | tracing
  | date
  | villages

// Makes the move on the page, and gives the mission that should result.
fn make(move: Move, tab: BrowserTab, known: Model, edit rng: Rng) -> Mission {
  var asked = known.asked
  used = known.in_use()
  shut_out = known.asked.picks.filter(id => not known.before.has(id) and not known.after.has(id))
  match move {
    :choose_pair => if not used.is_empty() {
      place = rng.below(tab.count(css(".pair")))
      tab.click(css(".pairs li:nth-child({place + 1}) button"))
      asked.picks = known.pairs()[place]
    }
    :take_step => if tab.count(css(".steps li")) > 0 {
      place = 1 + rng.below(tab.count(css(".steps li")))
      asked.picks = used + ids_named(tab, known, ".steps li:nth-child(-n+{place})") + shut_out
      tab.click(css(".steps li:nth-child({place}) button"))
    }
    :remove => {
      spare = used.filter(id => used.count(other => known.side(other) == known.side(id)) > 1)
      if spare.is_empty() { return asked }
      gone = spare[rng.below(spare.size)]
      tab.click("Remove {known.name(gone)}")
      asked.picks = used.filter(id => id != gone) + shut_out
    }
    :sharpness => {
      (label, cm) = [("50 cm", 50), ("1.5 m", 150), ("3 m", 300), ("10 m", 1000)][rng.below(4)]
      tab.type("Sharpness", "{label} or sharper")
      asked.filters.max_pixel_cm = cm
    }
    :days_before => {
      asked.filters.max_days_before = 1 + rng.below(60)
      tab.type("Days before", "{asked.filters.max_days_before}")
    }
    :days_after => {
      asked.filters.max_days_after = 1 + rng.below(60)
      tab.type("Days after", "{asked.filters.max_days_after}")
    }
    :tracing => {
      tab.click("Tracing allowed")
      asked.filters.must_allow_tracing = not asked.filters.must_allow_tracing
    }
    // A short move carries some of the chosen scenes over to the other side.
    :date => {
      asked.event = asked.event.plus_days(rng.below(21) - 10) else panic("that's near the opening")
      tab.type("Date of the disaster", "{asked.event}")
    }
    :villages => {
      tab.click("Villages first")
      asked.villages_first = not asked.villages_first
    }
  }

  asked
}

// Each step names usable scenes that are new, and together they reach all that can be compared.
fn expect_suggestions(tab: BrowserTab, known: Model) {
  used = known.in_use()
  var reached = copy used
  for i, promise in tab.texts(css(".gain")) {
    row = ".steps li:nth-child({i + 1})"
    named = ids_named(tab, known, row)
    expect tab.texts(css("{row} .scene-line")) == named.map(id => known.line(id))
    expect not named.any(id => reached.has(id))
    (had, cells) = (known.comparable(reached), known.comparable(reached + named))
    expect promise == "+{model.square_km(cells - had)} to {known.percent(cells)}"
    reached += named
    added = reached.size - used.size
    expect tab.texts(css("{row} button")) == [if added == 1 { "Add" } else { "Add {added}" }]
  }

  expect known.comparable(reached) == known.comparable(known.before + known.after)
  expect tab.is_visible("No holes. Every cell is clear before and after.")
    == (known.comparable(used) == known.cells.size)
}

test "the page agrees with the model all through a session" {
  set_time_limit(5m)
  var rng = random.new(each(1, 2))
  tab = open_tab("/")
  passes = Archive(Landscape(mission.first_seed))
  var known = model.from_archive(passes, model.opening())
  var moves = List.filled(3, Move.all).flat_map(round => round)
  rng.shuffle(edit moves)
  var has_shut_out_a_pick = false
  for move in moves {
    known = model.from_archive(passes, make(move, tab, known, edit rng))
    used = known.in_use()
    expect_pairs(tab, known)
    expect_in_use(tab, known, used)
    expect_suggestions(tab, known)
    expect_tasks(tab, known)
    if not used.is_empty() { expect_coverage(tab, known, used) }
    if known.asked.picks.any(id => not used.has(id)) { has_shut_out_a_pick = true }
  }

  expect has_shut_out_a_pick
}
