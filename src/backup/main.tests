import server/scenarios { check_all_or_nothing, read_file, run_command, write_file }

with scenarios

const command = "--from book --to copy"

// As a server does, this changes the files together.
fn save_book(version: Str) {
  for name in ["state.0", "state.1"] { write_file("book/{name}", version) }
}

fn copied() -> List<Text?> {
  ["state.0", "state.1", "state.end"].map(name => read_file("copy/{name}"))
}

test "a backup is made whole or not at all" {
  scenarios.run(main, autostart: false, () => {
    save_book("first")
    check_all_or_nothing(command)
  })
}

test "a backup has the book as it was at one moment, whenever the server saves" {
  (next, is_stopping) = (each("first", "later", "cut", "much longer"), each(false, true))
  scenarios.run(main, autostart: false, () => {
    save_book("first")
    (run, _) = pause_at_each_file_operation(
      1m,
      () => run_command(command),
      _ => {
        save_book(next)
        if is_stopping { write_file("book/state.end", "stopped") }
      },
    )

    expect run.exit_code == 0
    expect copied() == ["first", "first", none]
      or copied() == [next, next, if is_stopping { "stopped" } else { none }]
  })
}

test "a backup never replaces an earlier one" {
  scenarios.run(main, autostart: false, () => {
    save_book("first")
    expect run_command(command).exit_code == 0
    save_book("later")
    expect run_command(command).exit_code == 1 and copied() == ["first", "first", none]
  })
}

test "a folder that has no book isn't taken for an empty one" {
  scenarios.run(main, autostart: false, () => {
    expect run_command(command).exit_code == 1
    write_file("book/letter.txt", "Dear Asha")
    run = run_command(command)
    expect run.exit_code == 1 and run.stderr.contains("has no book in it")
  })
}
