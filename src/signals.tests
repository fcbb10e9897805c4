// This runs main on a simulated machine, where a signal can end it. main.fakes can't.
import tasks
import server/scenarios
import ./main

test "a signal just after q doesn't stop the copy" with scenarios {
  scenarios.run(main.main, autostart: false, () => {
    editor = scenarios.start_command("fees", has_terminal: true)
    editor.type_text("2\r")
    _ = tasks.sleep(1s)
    scenarios.write_file("fees/table.json", "an older table")

    // The disk is slow, so the editor has left the screen and is still saving.
    scenarios.main_host().edit_disk(disk => _ = disk.stall("fees"))
    editor.type_text("q")
    _ = tasks.sleep(500ms)
    editor.signal(each(:hup, :int, :term, :quit))
    _ = tasks.sleep(500ms)
    scenarios.main_host().edit_disk(disk => _ = disk.stall(none))
    _ = editor.wait_for_exit(5s)
    expect scenarios.read_file("fees/unsaved-1.json") is some(kept)
      and kept.contains(`"from": 2.00`)
  })
}
