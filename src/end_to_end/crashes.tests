// Commands that are killed, lose power or meet a failing disk.
import server/scenarios { check_all_or_nothing, power_loss, run_command, write_file }
import ./harness { prints, reads, with_full_pages, with_glossary }

test "whatever fails, a glossary is created whole or not at all" with scenarios {
  with_glossary(() => check_all_or_nothing("new create", reads: ["new stats"]))
}

// The additions need a new page. With a cache of two, pages spill to the draft before the commit.
table Edit     | arguments: Str {
  add          | "g add he heroically"
  add_spilling | "g add he heroically --cache-pages 2"
  remove       | "g remove she hers"
}

test "whatever fails, an edit is saved whole or not at all" with scenarios {
  set_time_limit(120s)
  with_full_pages(() => check_all_or_nothing(each(Edit.all).arguments, reads: reads))
}

// The slots of a removed term lie free in all three pages of nodes, between those in use.
fn with_free_slots(scene: fn()) {
  with_glossary(() => {
    expect run_command("g add she {"y".repeat(100)} hers {"x".repeat(110)}he ush").exit_code == 0
    expect run_command("g remove {"y".repeat(100)} ush").exit_code == 0
    expect run_command("g stats") == prints("terms 3\nnodes 120\nfree slots 103\npages 4\n")
    write_file("script", "ushers heroically {"x".repeat(120)}he")
    scene()
  })
}

// Each changes several pages, so a cache of one or two spills them and reads them back.
const reusing_edits: List<Text> = [
  "g add he heroically",
  "g add he {"e".repeat(110)} --cache-pages 2",
  "g remove hers {"x".repeat(110)}he --cache-pages 2",
  "g remove she hers --cache-pages 1",
]

test "whatever fails, an edit that frees or reuses slots is all or nothing" with scenarios {
  set_time_limit(300s)
  with_free_slots(() => check_all_or_nothing(each(reusing_edits), reads: reads))
}

test "whatever fails during one edit, the next builds on a sound glossary" with scenarios {
  set_time_limit(120s)
  with_full_pages(() => {
    first = simulate(() => run_command("g add he heroically"))
    seen = run_command("g scan script")
    expect run_command("g remove hers").exit_code == 0
    power_loss()

    expect run_command("g check") == prints("ok\n")
    if first.exit_code == 0 or seen.stdout.contains("heroically") {
      expect run_command("g scan script")
        == prints("1:2\t1\tshe\n1:3\t2\the\n1:8\t7\the\n1:8\t7\theroically\n")
    } else {
      expect run_command("g scan script") == prints("1:2\t1\tshe\n")
    }
  })
}
