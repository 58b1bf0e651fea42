// Runs the real main on drawn rules and networks, and checks what it reports.
import random
import server/scenarios { CommandResult, run_command, write_file }
import ./drawn_networks { DrawnNetwork, draw_network }
import ./drawn_rules { draw_condition, draw_rules }
import ./main { on_machine }
import ./model { Findings, Problem }
import ./outcome { Verdict }
import ./report_reader { read_findings, split_by_rule }

fn check_drawn(rules: Str, drawn: DrawnNetwork) -> CommandResult {
  write_file("rules", rules)
  for file in drawn.devices + [drawn.defaults] { write_file(file.name, file.text()) }
  run_command("rules a b --defaults defaults")
}

// This is the harm, and it needs no model.
test "of a condition and its opposite, one passes, or both fail in the same way" (seed: u64)
    with scenarios {
  var rng = random.new(seed)
  drawn = draw_network(edit rng)
  on_machine([], () => {
    for _ in 0..10 {
      condition = draw_condition(edit rng).text()
      plain = check_drawn("rule \"r\"\n assert (\n{condition}\n)", drawn)
      opposite = check_drawn("rule \"r\"\n assert not (\n{condition}\n)", drawn)
      if plain.exit_code + opposite.exit_code == 1 {
        expect (plain.stdout + opposite.stdout).count("this is false") == 1
      } else {
        expect plain == opposite and plain.exit_code == 1
        expect not plain.stdout.contains("this is false")
      }
    }
  })
}

// This is the harm: a line that could mend a failure is one that the engineer has to be shown.
test "a failure isn't mended by removing or changing a line that it doesn't cite" (seed: u64)
    with scenarios {
  expect_no_uncited_mend(seed)
}

test "no uncited line mends a failure where a default only gives a name, or two failures look alike"
    with scenarios {
  expect_no_uncited_mend(each(18, 9459026815038123732))
}

fn expect_no_uncited_mend(seed: u64) {
  var rng = random.new(seed)
  drawn = draw_network(edit rng)
  (rules, _) = draw_rules(edit rng, 12)

  // A wildcard tries a default's name as if it were spelled out. So where another line decides that
  // name, the default isn't cited, and nor is the other line if it keeps the name from being added.
  behind_wildcards = rules.split_text("rule ")[1..].map(rule => {
    ["mtu", "peer", "vlan"]
      .filter(setting => rule.contains("{setting} *") or rule.contains("{setting} <"))
      .flat_map(setting => drawn.overlaps(setting))
  })

  on_machine([], () => {
    unedited = findings_of(rules, drawn)
    for (citation, edited) in drawn.edits() {
      for index, after in findings_of(rules, edited) {
        before = unedited[index]
        if behind_wildcards[index].has(citation) { continue }

        // A new failure may stop the rule before it gets to an old one. It may look like another.
        has_new_failure = after.failures.any(failure => {
          times_before = before.failures.count(other => other == failure)
          after.failures.count(other => other == failure) > times_before
        })

        if has_new_failure { continue }

        for failure in before.failures {
          is_cited = failure.citations.any(cited => cited.cut(' ').0 == citation)

          // A rule that checks nothing is at fault itself, and an empty wildcard may excuse it.
          is_excused = failure.problem is :checked_nothing and after.label() == "SKIP"
          expect is_cited or is_excused or after.failures.has(failure)
        }
      }
    }
  })
}

fn findings_of(rules: Str, drawn: DrawnNetwork) -> List<Findings> {
  split_by_rule(check_drawn(rules, drawn).stdout).map(report => read_findings(report, rules))
}

test "each verdict, failure, citation and note matches the model, and so does the exit code" (
  seed: u64,
) with scenarios {
  var rng = random.new(seed)
  drawn = draw_network(edit rng)
  on_machine([], () => {
    for (count, with_sets) in [(1, false), (1, false), (2, false), (8, false), (8, true)] {
      (text, rules) = draw_rules(edit rng, count, with_sets)
      modeled = rules.map(rule => model.findings(rule, drawn))
      ran = check_drawn(text, drawn)
      reports = split_by_rule(ran.stdout)
      expect reports.map(report => read_findings(report, text)) == modeled
      expect reports.map(report => report[..4]) == modeled.map(each => each.label())
      expect ran.exit_code == if modeled.all(each => each.failures.is_empty()) { 0 } else { 1 }
    }
  })
}

// A change to how they're drawn could otherwise leave the tests above with little to check.
test "drawn rules end in every way, and often" {
  var rng = random.new(1), endings = Map<Text, Int>()
  for _ in 0..50 {
    drawn = draw_network(edit rng)
    for rule in draw_rules(edit rng, 10).1 {
      found = model.findings(rule, drawn)
      endings.increment(found.label())
      for problem in Set.of(found.failures.map(failure => failure.problem)) {
        endings.increment(problem.name)
      }
    }
  }

  expect endings.size == Verdict.all.size + Problem.all.size
  expect endings.all((_, count) => count >= 10)
}
