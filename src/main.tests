// These tests run the real main on a simulated machine.
import server/scenarios {
  HostProcess, check_concurrent, run_command, start_command, wait, write_file,
}
import ./end_to_end/harness { OtherProgram, prints, reads, refused, with_full_pages, with_glossary }

test "a glossary is created once, and begins empty" with scenarios {
  with_glossary(() => {
    expect run_command("g stats") == prints("terms 0\nnodes 1\nfree slots 0\npages 2\n")
    expect run_command("g create") == refused(1, "that folder already has a glossary")
    expect run_command("other stats")
      == refused(1, "there's no glossary in that folder, so create one first")
    expect run_command("g stats --cache-pages 0").exit_code == 2
    expect run_command("--help").stdout.contains("usage")
  })
}

test "each command sees the edits before it, even with a cache of one page" with scenarios {
  with_glossary(() => {
    expect run_command("g add --cache-pages 1 -- she hers his he he --words")
      == prints("terms added 5, already there 1, nodes made 16, links redirected 2\n")
    expect run_command("g create") == refused(1, "that folder already has a glossary")
    expect run_command("g scan - --cache-pages 1", input: "ushers\r\nthis --words")
      == prints("1:2\t1\tshe\n1:3\t2\the\n1:3\t2\thers\n2:2\t9\this\n2:6\t13\t--words\n")
    expect run_command("g scan --words --loose --words", input: "he\n")
      == refused(2, "--words was given twice (see --help)")
    expect run_command("g remove hers he her")
      == prints("terms removed 2, not there 1, nodes freed 3, links redirected 1\n")
    expect run_command("g stats") == prints("terms 3\nnodes 14\nfree slots 3\npages 2\n")
    expect run_command("g check") == prints("ok\n")
  })
}

test "a second file of terms never takes the place of the first" with scenarios {
  with_glossary(() => {
    write_file("a", "he")
    write_file("b", "she")
    expect run_command("g {each("add", "remove")} --from a --from b")
      == refused(2, "--from was given twice (see --help)")
    expect run_command("g list") == prints("")
  })
}

test "a removed term is no longer found, and its slots are used again" with scenarios {
  with_glossary(() => {
    expect run_command("g add he she hers")
      == prints("terms added 3, already there 0, nodes made 7, links redirected 0\n")
    expect run_command("g remove hers he nobody")
      == prints("terms removed 2, not there 1, nodes freed 4, links redirected 2\n")
    expect run_command("g scan", input: "ushers") == prints("1:2\t1\tshe\n")
    expect run_command("g stats") == prints("terms 1\nnodes 4\nfree slots 4\npages 2\n")

    expect run_command("g add us").exit_code == 0
    expect run_command("g stats") == prints("terms 2\nnodes 6\nfree slots 2\npages 2\n")
  })
}

test "an edit and any other command at once act as if one ran after the other" with scenarios {
  set_time_limit(120s)
  commands: List<Text> = ["g add he heroically", "g remove he hers", "g scan script", "g check"]
  with_full_pages(() => check_concurrent(each(commands), each(commands), reads: reads))
}

test "a scan with options sees all of an edit that runs beside it, or none" with scenarios {
  set_time_limit(120s)
  edit_command = each("g add HE Ushers heroically", "g remove she hers")
  with_full_pages(
    () => check_concurrent(edit_command, "g scan script --loose --longest", reads: reads)
  )
}

const waiting = "glossary: waiting for another command on this glossary\n"

test "an edit that waits behind a scan says only that it's waiting" with scenarios {
  with_glossary(() => {
    scan = start_command("g scan")
    scan.type_bytes("ushers\n")
    wait(1s)
    add = start_command("g add he")
    wait(12s)
    expect add.stderr() == waiting

    scan.close_input()
    expect add.wait_for_exit(1m) == 0
    expect run_command("g list") == prints("he\n")
  })
}

fn start_holder() -> HostProcess {
  holder = start_command("", program: OtherProgram.holder.name)
  wait(500ms)
  holder
}

test "any command says once that it's waiting, after 10 s, and then does just as it would have"
    with scenarios {
  set_time_limit(120s)
  command = each("create", "add he", "remove she", "scan script", "list", "check", "stats")
  held_for = each(9s, 11s, 2m)
  with_glossary(() => {
    write_file("script", "ushers")
    expect run_command("other create").exit_code == 0
    for folder in ["g", "other"] { expect run_command("{folder} add she").exit_code == 0 }
    usual = run_command("other {command}")

    holder = start_holder()
    waiter = start_command("g {command}")
    wait(held_for)
    notice = if held_for > 10s { waiting } else { "" }
    expect waiter.exit_code() is none and waiter.stderr() == notice

    holder.close_input()
    expect waiter.wait_for_exit(1m) == Int(usual.exit_code)
    expect waiter.stdout() == usual.stdout and waiter.stderr() == notice + usual.stderr
  })
}

test "a command keeps waiting for over an hour, and says no more" with scenarios {
  set_time_limit(120s)
  with_glossary(() => {
    holder = start_holder()
    waiter = start_command("g check")
    wait(70m)
    holder.close_input()
    expect waiter.wait_for_exit(1m) == 0
    expect waiter.stdout() == "ok\n" and waiter.stderr() == waiting
  })
}

test "a wait that goes on at a folder that took the first one's place counts as one"
    with scenarios {
  with_glossary(() => {
    expect run_command("other create").exit_code == 0
    first = start_holder()
    waiter = start_command("g add he")
    wait(each(6s, 12s))

    expect run_command("", program: OtherProgram.swapper.name).exit_code == 0
    second = start_holder()
    first.close_input()
    for pause in [5s, 30s] {
      wait(pause)
      expect waiter.stderr() == waiting
    }

    second.close_input()
    expect waiter.wait_for_exit(1m) == 0
  })
}

test "two creations at once make one glossary" with scenarios {
  with_glossary(() => check_concurrent("new create", "new create", reads: ["new stats"]))
}
