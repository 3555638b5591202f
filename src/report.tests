import ./layout

fn row(declarations: [Text], usage: Usage) -> Row {
  opening = layout.parse(declarations).openings[0]
  Row { declaration: opening.label(), numbers: opening.numbers, usage }
}

fn report_of(rows: [Row]) -> Report {
  Report { command: "job", pid: 7, ending: :exited(0), verified: :fully, rows }
}

test "each opening has a line" {
  position = Change { before: 0, after: 4 }
  grown = Change { before: 10, after: 15 }
  expect report_of([
    row(["0=read:in"], :file(FileUse { position, size: Change { before: 9, after: 9 } })),
    row(["1=append:log", "2=same:1"], :file(FileUse { position: none, size: grown })),
    row(["3=inherit:0"], :unmeasured),
  ]).text() == """
    exactfd: job (pid 7) exited with 0
    exactfd: it started with 4 descriptors, verified as declared
      0=read:in: position 0 -> 4, size stayed 9
      1,2=append:log: size 10 -> 15
      3=inherit:0: not measured, since it has no position

    """
}

test "a signal is named, and gives a shell's exit code" {
  killed = Report { ..report_of([]), ending: :killed(15) }
  expect killed.text().starts_with("exactfd: job (pid 7) was killed by SIGTERM\n")
  expect killed.exit_code(each(Policy.all)) == 143
}

test "a pipe's error gives 125, however the command ended" {
  ending = each(Ending.exited(0), :exited(3), :killed(13))
  usage = each(
    Usage.capture(CaptureUse {
      bytes_written: 3,
      bytes_saved: 0,
      was_cut_off: false,
      error: "full",
    }),
    :feed(FeedUse { bytes_read: 0, was_all_read: false, error: "full" }),
  )
  report = Report {
    ..report_of([row(["0=inherit"], :unmeasured), row(["3=inherit"], usage)]),
    ending,
  }

  expect report.exit_code(each(Policy.all)) == 125 and report.text().ends_with(": full\n")
}

test "a name can't forge a line" {
  text = report_of([row(["3=read:a\n  4=read:b\u{1b}[2J"], :unmeasured)]).text()
  expect text.count("\n") == 3 and not text.has(0x1b)
}

test "it admits what the search couldn't see" {
  capture = CaptureUse { bytes_written: 1, bytes_saved: 1, was_cut_off: true, error: none }
  expect Report {
    ..report_of([row(["3=capture:out"], :capture(capture))]),
    hidden: [Descendant { pid: 9, name: "agent" }],
    was_search_complete: false,
  }.text().lines()[2..]
    == [
      "  3=capture:out: wrote 1 byte, and was cut off while still open",
      "    still held by a process that wasn't found among the descendants",
      "exactfd: agent (pid 9) lingers, and can't be looked inside",
      "exactfd: the search for holders was cut short",
    ]
}

test "any sign of a holder turns 0 into 123 and changes no other code, unless they're only named" {
  capture = CaptureUse { bytes_written: 1, bytes_saved: 1, was_cut_off: false, error: none }
  saved = row(["3=capture:out"], :capture(capture))
  clear = report_of([saved])
  held = each(
    report_of([Row { ..saved, holders: [Holder { pid: 9, name: "agent", descriptors: [3] }] }]),
    report_of([Row { ..saved, usage: :capture(CaptureUse { ..capture, was_cut_off: true }) }]),
    Report { ..clear, hidden: [Descendant { pid: 9, name: "agent" }] },
    Report { ..clear, was_search_complete: false },
  )
  policy = each(Policy.all)
  expect clear.exit_code(policy) == 0
  expect held.exit_code(policy) == if policy == :name { 0 } else { 123 }
  expect Report { ..held, ending: :exited(3) }.exit_code(policy) == 3
  expect Report { ..held, ending: :killed(9) }.exit_code(policy) == 137
}

test "the time limit gives 124, however the command ended and whatever is still held" {
  ending = each(some(Ending.exited(0)), some(:exited(3)), some(:killed(9)), none)
  report = Report { ..report_of([]), ending, timed_out: true, was_search_complete: false }
  expect report.exit_code(each(Policy.all)) == 124
}

test "it says who was signalled, and who survived" {
  expect Report {
    ..report_of([]),
    stopped: [
      Stopped { pid: 8, name: "sleep", signal: 15, held: [3, 9] },
      Stopped { pid: 9, name: "stuck", signal: 9, held: [] },
    ],
    survivors: [Survivor { pid: 9, name: "stuck", refusal: none }],
  }.text().lines()[2..]
    == [
      "exactfd: sent SIGTERM to sleep (pid 8), which held 3,9",
      "exactfd: sent SIGKILL to stuck (pid 9)",
      "exactfd: stuck (pid 9) survived",
    ]
}
