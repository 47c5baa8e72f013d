// Commands that run at the same time, and have to wait for each other.
import server/scenarios {
  HostProcess, check_concurrent, run_command, start_command, wait, write_file,
}
import ./harness { OtherProgram, prints, reads, with_full_pages, with_glossary }

test "two creations at once make one glossary" with scenarios {
  with_glossary(() => check_concurrent("new create", "new create", reads: ["new stats"]))
}

test "an edit and any other command at once act as if one ran after the other" with scenarios {
  set_time_limit(120s)
  commands: List<Text> = ["g add he heroically", "g remove he hers", "g scan script", "g check"]
  with_full_pages(() => check_concurrent(each(commands), each(commands), reads: reads))
}

test "a scan with options sees all of an edit that runs beside it, or none" with scenarios {
  set_time_limit(120s)
  edit_command = each("g add HE Ushers heroically", "g remove she hers")
  with_full_pages(
    () => check_concurrent(edit_command, "g scan script --loose --longest", reads: reads)
  )
}

const waiting = "glossary: waiting for another command on this glossary\n"

test "an edit that waits behind a scan says only that it's waiting" with scenarios {
  with_glossary(() => {
    scan = start_command("g scan")
    scan.type_bytes("ushers\n")
    wait(1s)
    add = start_command("g add he")
    wait(12s)
    expect add.stderr() == waiting

    scan.close_input()
    expect add.wait_for_exit(1m) == 0
    expect run_command("g list") == prints("he\n")
  })
}

fn start_holder() -> HostProcess {
  holder = start_command("", program: OtherProgram.holder.name)
  wait(500ms)
  holder
}

test "any command says once that it's waiting, after 10 s, and then does just as it would have"
    with scenarios {
  set_time_limit(120s)
  command = each("create", "add he", "remove she", "scan script", "list", "check", "stats")
  held_for = each(9s, 11s, 2m)
  with_glossary(() => {
    write_file("script", "ushers")
    expect run_command("other create").exit_code == 0
    for folder in ["g", "other"] { expect run_command("{folder} add she").exit_code == 0 }
    usual = run_command("other {command}")

    holder = start_holder()
    waiter = start_command("g {command}")
    wait(held_for)
    notice = if held_for > 10s { waiting } else { "" }
    expect waiter.exit_code() is none and waiter.stderr() == notice

    holder.close_input()
    expect waiter.wait_for_exit(1m) == Int(usual.exit_code)
    expect waiter.stdout() == usual.stdout and waiter.stderr() == notice + usual.stderr
  })
}

test "a command keeps waiting for over an hour, and says no more" with scenarios {
  set_time_limit(120s)
  with_glossary(() => {
    holder = start_holder()
    waiter = start_command("g check")
    wait(70m)
    holder.close_input()
    expect waiter.wait_for_exit(1m) == 0
    expect waiter.stdout() == "ok\n" and waiter.stderr() == waiting
  })
}

test "a wait that goes on at a folder that took the first one's place counts as one"
    with scenarios {
  with_glossary(() => {
    expect run_command("other create").exit_code == 0
    first = start_holder()
    waiter = start_command("g add he")
    wait(each(6s, 12s))

    expect run_command("", program: OtherProgram.swapper.name).exit_code == 0
    second = start_holder()
    first.close_input()
    for pause in [5s, 30s] {
      wait(pause)
      expect waiter.stderr() == waiting
    }

    second.close_input()
    expect waiter.wait_for_exit(1m) == 0
  })
}
