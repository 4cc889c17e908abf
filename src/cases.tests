// Replays the cases in test/cases, and compares all that they print.
import server/scenarios { run_command }
import ./centers {
  Center, case_center, case_file, example_center, experts, experts_with_client, severities, skills,
  small_center,
}
import ./main { replay_command, with_tool, write_config }

// Replays NAME.jsonl in this center, and expects just what's in NAME.out.
fn expect_replay(name: Str, center: Center, as_report: Bool = false, exit_code: Int = 0) {
  with_tool(() => {
    write_config(center)
    command = if as_report { "{replay_command} --report" } else { "{replay_command}" }
    result = run_command(command, input: case_file("{name}.jsonl"))
    expect result.stdout == case_file("{name}.out") and result.exit_code == exit_code
  })
}

// Clocks

test "a pause, a holiday and a change of clocks each move the deadline" with scenarios {
  expect_replay("holiday_pause", example_center())
}

test "a ticket stays paused until both of its questions are answered" with scenarios {
  expect_replay("two_questions", example_center(), as_report: true)
}

test "a ticket's clock runs on through an absence and a change of shift" with scenarios {
  expect_replay("away_and_handover", example_center())
}

test "tickets of the same minute can belong to different months" with scenarios {
  expect_replay("own_months", example_center(), as_report: true)
}

// Offers

test "a missed offer is made again, while a colleague is on a long job" with scenarios {
  expect_replay("offered_again", small_center(2))
}

test "each missed offer makes the wait longer, and a colleague who comes free goes first"
    with scenarios {
  expect_replay("longer_waits", small_center(2))
}

test "the wait counts everyone's missed offers, and ends with whoever has missed fewest"
    with scenarios {
  expect_replay("two_absent", small_center(3))
}

test "a refused accept doesn't have that minute's offers made early" with scenarios {
  expect_replay("refused_accept", small_center(1), exit_code: 1)
}

test "a large round gives the oldest late ticket its share, and the other goes last"
    with scenarios {
  expect_replay("usual_order", case_center("large_team"))
}

// Who misses

test "between one contract's tickets, the longer gives way" with scenarios {
  expect_replay("longer_gives_way", example_center())
}

test "a contract's last miss isn't spent for a ticket that's given up too" with scenarios {
  expect_replay("last_miss", example_center(), as_report: true)
}

test "a miss is spent for another contract's margin, when that's a minute short" with scenarios {
  expect_replay("margin_kept", small_center(1))
}

test "no miss is spent for a margin that just fits" with scenarios {
  expect_replay("margin_just_fits", small_center(1))
}

test "before a change of shift, the miss falls on the contract that can afford it" with scenarios {
  expect_replay("change_of_shift", example_center(), as_report: true)
}

test "a pressing ticket goes to someone who stays, even if its last worker is free" with scenarios {
  var overlapping = example_center().replace("18:00-02:00", "16:00-02:00")
  overlapping.clients["rhein"].within_hours = 16
  expect_replay(each("leaving", "last_worker_leaving"), overlapping, as_report: true)
}

test "someone whom a revision passed over and left idle gets their ticket after all"
    with scenarios {
  expect_replay("passed_over", case_center("one_leaving"))
}

test "a late ticket leaves the only expert free, if a colleague can take it" with scenarios {
  expect_replay("only_expert", experts(), as_report: true)
}

test "a late ticket gets its share first, if only the expert can take it" with scenarios {
  expect_replay("late_share_first", experts(), as_report: true)
}

// Severities and regrades

test "a ticket gets its severity's hours, and its miss counts there" with scenarios {
  expect_replay("own_hours", severities())
}

test "between one client's equal tickets, the severity with no misses left goes first"
    with scenarios {
  expect_replay("own_allowance", severities())
}

test "a client's name may have a slash" with scenarios {
  expect_replay("slash_in_name", experts_with_client("gold/asia"), as_report: true)
}

test "a raised ticket gets the new hours from now, but no more than it had" with scenarios {
  expect_replay("raised", severities())
}

test "a ticket that's lowered and raised again doesn't get its hours twice" with scenarios {
  expect_replay("raised_again", severities())
}

test "a regrade can be backdated to when the ticket was on time, and gives the miss back"
    with scenarios {
  expect_replay("backdated_regrade", severities(), exit_code: 1)
}

test "a regraded ticket takes its allowance with it, even if that breaks a promise" with scenarios {
  expect_replay("regraded_report", severities(), as_report: true)
}

test "a severity or a regrade that doesn't fit is refused" with scenarios {
  expect_replay("refused_regrades", severities(), exit_code: 1)
}

// Reskills

test "a reskilled ticket is offered by its new skill, with the clock that it had" with scenarios {
  expect_replay("reskilled_waiting", skills())
}

test "a reskill takes effect when it arrives, and a qualified holder carries on" with scenarios {
  expect_replay("reskilled_in_hand", skills())
}

test "a reskill hands the ticket to someone who has the new skill" with scenarios {
  expect_replay("reskilled_handover", example_center())
}

test "an offer to someone who has the new skill runs to its usual end" with scenarios {
  expect_replay("reskilled_on_offer", skills())
}

test "a reskilled ticket stays paused, and its answer can be backdated" with scenarios {
  expect_replay("reskilled_paused", skills())
}

test "a reskilled ticket stays late, and has the new skill's late share" with scenarios {
  expect_replay("reskilled_late", skills())
}

test "the plan goes by the new skill's usual minutes" with scenarios {
  expect_replay("reskilled_deferred", skills())
}

test "the plan and the report go by a reskill's own estimate and skill" with scenarios {
  expect_replay("reskilled_report", skills(), as_report: true)
}

test "a reskill that doesn't fit is refused" with scenarios {
  expect_replay("refused_reskills", skills(), exit_code: 1)
}
