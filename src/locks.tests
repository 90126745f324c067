import system { FakeDisk }

with Fs, Disk, FileInfo, FileControl = FakeDisk.new()

test "a supervisor keeps out commands and other supervisors, by either lock alone" {
  io.make_folders("shop")
  _lock = if each(true, false) { io.lock("shop/") } else { io.lock("shop/lock") }
  expect for_command("shop") is none and for_supervisor("shop") is none
}

test "commands share the folder and make no file, and a supervisor waits for them" {
  io.make_folders("shop")
  began = Clock.monotonic()
  _ = tasks.all(
    () => {
      _ = tasks.sleep(1s)
      expect for_supervisor("shop") is not none and Clock.monotonic() - began >= 8s
    },
    () => {
      first = for_command("shop")
      expect first is not none and for_command("shop") is not none and not io.exists("shop/lock")
      _ = tasks.sleep(8s)
    },
  )

  expect Log.line.calls.size == 1
}
