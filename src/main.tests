// These tests run the real main on a simulated machine.
import server/scenarios { CommandResult, run_command, start_command, write_file }

fn with_exercise(text: Str, scene: fn()) {
  scenarios.run(main, autostart: false, files: [("a.js", text)], scene)
}

test "run prints what the exercise prints" with scenarios {
  with_exercise("console.log('a', 1)\nconsole.log()", () => {
    expect run_command("run a.js") == CommandResult { stdout: "a 1\n\n" }
  })
}

test "run reports each unhandled failure, and exits with 1" with scenarios {
  with_exercise(
    "console.log('a')\nPromise.reject(7)\n  .then(console.log)\nthrow   new Error('boom')",
    () => {
      stderr = """
        2 failures were left unhandled:
          7
            It failed at 0 ms, on line 2: Promise.reject(7)
            Nothing handles the promise from line 3: .then(console.log)
          Error: boom
            It failed at 0 ms, on line 4: throw new Error('boom')
            Nothing caught it.

        """
      expect run_command("run a.js") == CommandResult { exit_code: 1, stdout: "a\n", stderr }
    },
  )
}

test "an exercise that can't be read or run exits with 2" with scenarios {
  with_exercise("console.log('a')\nfetch('/users')", () => {
    expect run_command("run a.js") == CommandResult {
      exit_code: 2,
      stderr: "what-runs-next: a.js, line 2: `fetch` isn't declared, and isn't built in\n",
    }

    expect run_command("run b.js") == CommandResult {
      exit_code: 2,
      stderr: "what-runs-next: \"b.js\": no such file or folder\n",
    }

    write_file("b.js", [u8(0xFF)])
    expect run_command("run b.js").exit_code == 2
    expect run_command("").exit_code == 2
    expect run_command("--help").stdout.contains("usage")
  })
}

test "a reader that goes away ends the command with 141" with scenarios {
  with_exercise("console.log('a')", () => {
    process = start_command("run a.js")
    process.close_output()
    expect process.wait_for_exit(1m) == 141
  })
}
