import system { FakeDisk }

with Fs, Disk, FileInfo, FileControl = FakeDisk.new()

test "any names read back as they were saved" (first: List<Text>, second: List<Text>) {
  io.make_folders("shop")
  expect load("shop").is_empty()
  for names in [first, second] {
    save("shop", Set.of(names))
    expect load("shop") == Set.of(names)
  }
}

test "a power cut leaves the old holds or the new, and the new once the save has returned" {
  io.make_folders("shop")
  before = Set<Text>.of(["saw"])
  after = Set<Text>.of(["saw", "dust"])
  save("shop", before)
  Disk.power_loss_after = each(0..12)
  is_saved = {
    save("shop", after)
    true
  } catch _ {
    false
  }

  Disk.restart(each(0..10))
  expect load("shop") == after or (load("shop") == before and not is_saved)

  // What the cut left behind isn't in the next save's way.
  save("shop", Set())
  expect load("shop").is_empty()
}

test "a link to a file that's missing isn't taken for no holds" {
  io.make_folders("shop")
  file_details.make_symlink("elsewhere", "shop/holds.json")
  expect load("shop") fails _
}
