// The command line, and commands in turn. Like these, the tests in end_to_end/ run the real main on
// a simulated machine, with a file for each subject.
import server/scenarios { run_command, write_file }
import ./end_to_end/harness { prints, refused, with_glossary }

test "a glossary is created once, and begins empty" with scenarios {
  with_glossary(() => {
    expect run_command("g stats") == prints("terms 0\nnodes 1\nfree slots 0\npages 2\n")
    expect run_command("g create") == refused(1, "that folder already has a glossary")
    expect run_command("other stats")
      == refused(1, "there's no glossary in that folder, so create one first")
    expect run_command("g stats --cache-pages 0").exit_code == 2
    expect run_command("--help").stdout.contains("usage")
  })
}

test "each command sees the edits before it, even with a cache of one page" with scenarios {
  with_glossary(() => {
    expect run_command("g add --cache-pages 1 -- she hers his he he --words")
      == prints("terms added 5, already there 1, nodes made 16, links redirected 2\n")
    expect run_command("g create") == refused(1, "that folder already has a glossary")
    expect run_command("g scan - --cache-pages 1", input: "ushers\r\nthis --words")
      == prints("1:2\t1\tshe\n1:3\t2\the\n1:3\t2\thers\n2:2\t9\this\n2:6\t13\t--words\n")
    expect run_command("g scan --words --loose --words", input: "he\n")
      == refused(2, "--words was given twice (see --help)")
    expect run_command("g remove hers he her")
      == prints("terms removed 2, not there 1, nodes freed 3, links redirected 1\n")
    expect run_command("g stats") == prints("terms 3\nnodes 14\nfree slots 3\npages 2\n")
    expect run_command("g check") == prints("ok\n")
  })
}

test "a second file of terms never takes the place of the first" with scenarios {
  with_glossary(() => {
    write_file("a", "he")
    write_file("b", "she")
    expect run_command("g {each("add", "remove")} --from a --from b")
      == refused(2, "--from was given twice (see --help)")
    expect run_command("g list") == prints("")
  })
}

test "a removed term is no longer found, and its slots are used again" with scenarios {
  with_glossary(() => {
    expect run_command("g add he she hers")
      == prints("terms added 3, already there 0, nodes made 7, links redirected 0\n")
    expect run_command("g remove hers he nobody")
      == prints("terms removed 2, not there 1, nodes freed 4, links redirected 2\n")
    expect run_command("g scan", input: "ushers") == prints("1:2\t1\tshe\n")
    expect run_command("g stats") == prints("terms 1\nnodes 4\nfree slots 4\npages 2\n")

    expect run_command("g add us").exit_code == 0
    expect run_command("g stats") == prints("terms 2\nnodes 6\nfree slots 2\npages 2\n")
  })
}
