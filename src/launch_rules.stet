// The terms that the claims on a run are written in. Each asks about the calls that it has made so
// far.

part of launch

spec fn has_every_lock(declared: Layout) -> Bool {
  last setup.prepare returned ready and every opening in declared.openings {
    any file in ready.opened { file.opening == opening and locks.has_its_lock(file) }
  }
}

// Whether `fd` leads to none of the files that the layout reads, the command or the layout files.
spec fn is_no_input(fd: Fd, command: Program, options: Options) -> Bool {
  last setup.prepare returned ready and any output in ready.approval.outputs {
    output.fd == fd and clashes.is_no_input(output, ready.opened, command, options.layout_files)
  }
}

// Whether `fd` leads to none of the interpreters that the command was found to have.
spec fn is_no_interpreter(fd: Fd) -> Bool {
  last setup.prepare returned ready and any output in ready.approval.outputs {
    output.fd == fd and clashes.is_no_interpreter(output, ready.chain)
  }
}

spec fn has_saved_captures(opened: [OpenFile]) -> Bool {
  any Pipes.finish(finished) returned _ {
    every file in opened {
      if file.opening.origin is :file(:capture, _) { finished.have_saved(file) }
    }
  }
}

// Whether the report says of each capture that it failed or was cut off, unless it was read to its
// end.
spec fn owns_up(told: Report, handout: Handout) -> Bool {
  told.rows.size == handout.opened.size and every at, file in handout.opened {
    if file.opening.origin is :file(:capture, _) {
      told.rows[at].numbers == file.opening.numbers
        and told.rows[at].usage is :capture(capture)
        and (capture.error is not none
          or capture.was_cut_off
          or handout.pipes.have_drained(file.opening))
    }
  }
}

// Whether the findings are complete and show no holder, and each capture was read to its end.
spec fn is_all_let_go(handout: Handout) -> Bool {
  last supervise.see_through returned seen
    and seen.outcome.findings.is_complete
    and seen.outcome.findings.hidden.is_empty()
    and every file in handout.opened {
      seen.outcome.findings.holders_of(file.opening.numbers).size == 0
        and if file.opening.origin is :file(:capture, _) {
          handout.pipes.have_drained(file.opening)
        }
    }
}
