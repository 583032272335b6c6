import system { FakeDisk }

with Fs, Disk, FileInfo, FileControl = FakeDisk.new()

test "an edit to the history during a run isn't overwritten" {
  io.make_folders("mag")
  io.save("mag/mailings.csv", "as read\n")
  mailings = read_sheet("mag", "mailings.csv")
  io.save("mag/mailings.csv", "edited\n")
  expect add_to_history("mag", mailings, "new\n") fails io.Error { reason: :changed, .. }
  expect io.read_text("mag/mailings.csv") == "edited\n"
}

test "notices that are saved by somebody else during a run aren't overwritten" {
  io.make_folders("mag")
  if each(true, false) { io.save("mag/notices.csv", "as read\n") }
  saved = read_notices("mag")
  io.save("mag/notices.csv", "edited\n")
  expect add_to_notices("mag", saved, "new\n") fails io.Error { reason: :changed, .. }
  expect io.read_text("mag/notices.csv") == "edited\n"
}
