// Several runs share one history, at the same time or by different names. test/runs_at_once.sh
// tries the first with real processes.
import file_details
import random
import system
import server/scenarios { check_concurrent, run_command }
import ./helpers { in_debt, sword_explanation, sword_history, with_history }

test "two commands at once act as if one ran after the other" with scenarios {
  second = each("reverse game p1", "reverse game p2", "preview game p2", "show game p1")
  with_history(sword_history, () => check_concurrent("reverse game p1", second))
}

test "runs at the same time never collect or waive the same coins" with scenarios {
  first = each("collect game ann", "waive game ann 60")
  second = each(
    "collect game ann",
    "waive game ann 60",
    "reverse game p1",
    "statement game ann",
    "debts game",
  )
  with_history(in_debt, () => check_concurrent(first, second))
}

test "a hard link gets the reversal too" with scenarios {
  with_history(sword_history, () => {
    file_details.make_hard_link("game", "other")
    expect run_command("reverse game p1").stdout.starts_with("Reversed.")
    expect run_command("reverse other p1").stdout.starts_with("Already reversed.")
    expect run_command("show other p1").stdout.ends_with(sword_explanation)
  })
}

// A way to give a file one more name.
type Alias = spelling | symbolic_link | linked_folder | hard_link
type Aliases = List<Alias> where it.size <= 3

// Returns the history's names. Each alias is of the name before it.
fn make_names(aliases: Aliases) -> List<Text> {
  var names: List<Text> = ["game"]
  for at, alias in aliases {
    known = system.any_path(names[at])
    match alias {
      :spelling => names.push("./{names[at]}")
      :symbolic_link => {
        file_details.make_symlink(known, "./link{at}")
        names.push("link{at}")
      }
      :linked_folder => {
        file_details.make_symlink(".", "./link{at}")
        names.push("link{at}/{names[at]}")
      }
      :hard_link => {
        file_details.make_hard_link(known, "./link{at}")
        names.push("link{at}")
      }
    }
  }

  names
}

test "by whatever names a history is reached, a purchase is reversed once for all" (
  aliases: Aliases,
  seed: u64,
) with scenarios {
  with_history(sword_history, () => {
    var names = make_names(aliases), rng = random.new(seed), plans_given = 0
    rng.shuffle(edit names)
    for name in names {
      if run_command("reverse {name} p1").stdout.starts_with("Reversed.") { plans_given += 1 }
      for other in names {
        expect run_command("show {other} p1").stdout.ends_with(sword_explanation)
          == (plans_given > 0)
      }
    }

    expect plans_given == 1
  })
}
