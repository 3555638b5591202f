// The terms that the claims on a run are written in. Each asks about the calls that it has made so
// far.

part of launch

spec fn are_as_declared(opened: [OpenFile], declared: Layout) -> Bool {
  is_permutation(opened.map(file => file.opening), declared.openings) and every file in opened {
    files.is_opened_as_declared(file) and locks.has_its_lock(file)
  }
}

// Whether `steps` leave each declared number leading to its own opening, and it's kept over the
// exec.
spec fn gives_each_opening(steps: Plan, kept: [Fd]) -> Bool {
  last Handout.new returned handout and every file in handout.opened {
    every number in file.opening.numbers {
      kept.has(number) and handout.pipes.connect(plan.origin(steps.moves, number), file)
    }
  }
}

spec fn closes_the_undeclared(steps: Plan, declared: Layout) -> Bool {
  every number: Fd {
    plan.is_closed(steps.closes, number)
      == every opening in declared.openings { not opening.numbers.has(number) }
  }
}

// Whether `wanted` has exactly the declared numbers, each with its own opening's descriptor.
spec fn are_the_sources(wanted: Map<Fd, Fd>, declared: Layout) -> Bool {
  last Handout.new returned handout
    and every file in handout.opened {
      every number in file.opening.numbers {
        wanted.get(number) is some(source) and handout.pipes.connect(source, file)
      }
    }
    and every number, _ in wanted {
      any opening in declared.openings { opening.numbers.has(number) }
    }
}

proof fn has_the_declared_numbers(wanted: Map<Fd, Fd>, opened: [OpenFile], declared: Layout) {
  require is_permutation(opened.map(file => file.opening), declared.openings)
  require every file in opened {
    every number in file.opening.numbers { wanted.has(number) }
  }

  require every number, _ in wanted {
    any file in opened { file.opening.numbers.has(number) }
  }

  claim every number: Fd {
    wanted.has(number) == any opening in declared.openings { opening.numbers.has(number) }
  }
}

spec fn has_every_lock(declared: Layout) -> Bool {
  last files.describe_again returned opened and every opening in declared.openings {
    any file in opened { file.opening == opening and locks.has_its_lock(file) }
  }
}

// Whether `fd` leads to none of the files that the layout reads, the command or the layout files.
spec fn is_no_input(fd: Fd, command: Program, options: Options) -> Bool {
  last files.describe_again returned opened
    and clashes.leads_to_no_input(fd, opened, command, options.layout_files)
}

// Whether `fd` leads to none of the interpreters that the command was found to have.
spec fn is_no_interpreter(fd: Fd) -> Bool {
  last script.follow returned chain and clashes.leads_to_no_interpreter(fd, chain)
}

// The report only counts if its file is none of the layout's.
spec fn is_output_or_report(fd: Fd, options: Options) -> Bool {
  last files.describe_again returned opened
    and (any file in opened { file.fd == fd and files.is_output(file) }
      or (options.report_path is some(path)
        and Descriptors.open(system.raw_name_bytes(path)) returned fd
        and clashes.leads_to_none_of(fd, opened)))
}

spec fn has_any_pid_file(options: Options) -> Bool {
  if options.pid_path is some(name) {
    any Child.pid returned pid { pid_file.holds_pid(system.raw_name_bytes(name), pid) }
  }
}

// Whether `fd` leads to none of the layout's files, the other inputs, the report's file or standard
// error.
spec fn is_only_the_pid_file(fd: Fd) -> Bool {
  last pid_file.find returned place
    and place.existing is some(held)
    and held.fd == fd
    and clashes.has_no_other_use(held.file)
}

spec fn has_truncated_outputs() -> Bool {
  last files.describe_again returned opened and every file in opened {
    if files.is_output(file) and not file.facts.is_appending {
      Descriptors.truncate(file.fd) returned _
    }
  }
}

spec fn has_saved_captures(opened: [OpenFile]) -> Bool {
  any Pipes.finish(finished) returned _ {
    every file in opened {
      if file.opening.origin is :file(:capture, _) { finished.have_saved(file) }
    }
  }
}

// Whether the report says of each capture that it failed or was cut off, unless it was read to its
// end.
spec fn owns_up(told: Report, handout: Handout) -> Bool {
  told.rows.size == handout.opened.size and every at, file in handout.opened {
    if file.opening.origin is :file(:capture, _) {
      told.rows[at].numbers == file.opening.numbers
        and told.rows[at].usage is :capture(capture)
        and (capture.error is not none
          or capture.was_cut_off
          or handout.pipes.have_drained(file.opening))
    }
  }
}

// Whether the findings are complete and show no holder, and each capture was read to its end.
spec fn is_all_let_go(handout: Handout) -> Bool {
  last supervise.see_through returned seen
    and seen.outcome.findings.is_complete
    and seen.outcome.findings.hidden.is_empty()
    and every file in handout.opened {
      seen.outcome.findings.holders_of(file.opening.numbers).size == 0
        and if file.opening.origin is :file(:capture, _) {
          handout.pipes.have_drained(file.opening)
        }
    }
}
