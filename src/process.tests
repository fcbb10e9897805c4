// These run main as a process on a simulated machine, for its command line and for what signals do
// to it. main.fakes can't end or stop a program.
import tasks
import server/scenarios
import ./keyboard { ctrl_l, ctrl_z, raise_rate }
import ./main
import ./reader

test "it takes exactly one folder, and --help says so" with scenarios {
  scenarios.run(main.main, autostart: false, () => {
    for (arguments, problem) in [("", "too few"), ("one two", "too many")] {
      refused = scenarios.run_command(arguments)
      expect refused.exit_code == 2 and refused.stderr.contains("{problem} arguments for FOLDER")
    }

    help = scenarios.run_command("--help")
    expect help.exit_code == 0 and help.stdout.contains("usage: feebands FOLDER")
  })
}

// Types the keys, and returns just what the editor then writes to its terminal.
fn output_after(editor: scenarios.HostProcess, keys: Str) -> Text {
  start = editor.terminal_output().size
  editor.type_text(keys)
  _ = tasks.sleep(1s)
  editor.terminal_output()[start..]
}

test "Ctrl-L redraws and Ctrl-Z suspends, and a question outlasts both" with scenarios {
  scenarios.run(main.main, autostart: false, () => {
    (question, leave_screen) = ("Replace the tariff in force with this table?", "\x1b[?1049l")
    editor = scenarios.start_command("fees", has_terminal: true)
    expect output_after(editor, "f{raise_rate}f").contains(question)
    expect output_after(editor, ctrl_l).contains(question)

    suspended = output_after(editor, ctrl_z)
    expect suspended.contains(leave_screen) and not suspended.contains(question)
    editor.signal(:cont)
    expect output_after(editor, "").contains(question)
    _ = output_after(editor, "Y")
    expect reader.screen(editor.terminal_output())
      .contains("Net GHS 83,750.00 (0.00 from the tariff in force)")
  })
}

test "a signal just after q doesn't stop the copy" with scenarios {
  scenarios.run(main.main, autostart: false, () => {
    editor = scenarios.start_command("fees", has_terminal: true)
    editor.type_text("2\r")
    _ = tasks.sleep(1s)
    scenarios.write_file("fees/table.json", "an older table")

    // The disk is slow, so the editor has left the screen and is still saving.
    scenarios.main_host().edit_disk(disk => _ = disk.stall("fees"))
    editor.type_text("q")
    _ = tasks.sleep(500ms)
    editor.signal(each(:hup, :int, :term, :quit))
    _ = tasks.sleep(500ms)
    scenarios.main_host().edit_disk(disk => _ = disk.stall(none))
    _ = editor.wait_for_exit(5s)
    expect scenarios.read_file("fees/unsaved-1.json") is some(kept)
      and kept.contains(`"from": 2.00`)
  })
}
