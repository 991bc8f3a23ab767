// Tests of the command line. Like those in end_to_end/, which has a file for each other subject,
// they run the real main on a simulated machine.
import server/scenarios { run_command, start_command }
import ./end_to_end/books { with_novel }
import ./end_to_end/machine { expect_refusal, make_links }

// Only this file can name `main`.
pub fn with_machine(scene: fn()) { scenarios.run(main, autostart: false, scene) }

test "the folder has to be given by its own name" with scenarios {
  with_novel(() => {
    make_links([("link", "novel")])
    expect_refusal("recover {each("link", "link/", ".", "novel/legal/..")}", "by its own name")
  })
}

test "a wrong command line exits with 2" with scenarios {
  with_novel(() => {
    expect run_command("preview novel").exit_code == 2
    expect run_command("recover --partial novel").exit_code == 2
    expect run_command("--help").stdout.contains("usage")
  })
}

test "a reader that goes away ends the tool with 141" with scenarios {
  with_novel(() => {
    process = start_command("preview novel inbox")
    process.close_output()
    expect process.wait_for_exit(1m) == 141
  })
}
