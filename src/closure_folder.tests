import sim
import system { FakeDisk, FakeLog }
import unix { FakeProcess }
import ./samples { reviewed, sample_draft, sample_tables }

with Fs, Disk, FileInfo, FileControl = FakeDisk.new(),
  Log = FakeLog.new(),
  Process = FakeProcess.new()

fn sample_notices() -> Approved {
  approval.approve(sample_draft(), sample_tables()) else panic("the sample is ready")
}

fn closure() -> Folder { Folder.open_to_edit("closure") }

// Returns whether it reported success. It may fail, but the rule still has to hold.
fn try_publishing(approved: Approved) -> Bool {
  _ = publish(closure(), approved) catch _ { return false }
  true
}

fn check_after_power_cut(approved: Approved, is_published: Bool) {
  Disk.restart(Sim.below(9))
  issues = io.list_names("closure").filter(name => name.starts_with("issue-"))
  expect issues == ["issue-1"] or (issues == [] and not is_published)
  for name in issues {
    expect io.read_text("closure/{name}/welsh.txt") == approved.notice(:welsh)
    expect io.read_text("closure/{name}/english.txt") == approved.notice(:english)
    short = approved.short else panic("the sample has a short notice")
    expect io.read_text("closure/{name}/short-welsh.txt") == "{short.text.welsh}\n"
    expect io.read_text("closure/{name}/short-english.txt") == "{short.text.english}\n"
  }
}

test "after any crash or power cut, an issue has all four notices in full or doesn't exist" {
  approved = sample_notices()
  io.make_folders("closure")
  check_after_power_cut(approved, simulate(() => sim.with_crashes(() => try_publishing(approved))))
}

test "an issue that a crash left unsynced survives, once it's reported as published" {
  approved = sample_notices()
  io.make_folders("closure")
  is_published = simulate(
    replay: "lost_request(Disk.sync_yielding, 8), crash(Disk.sync, 1)",
    () => sim.with_crashes(() => try_publishing(approved)),
  )
  check_after_power_cut(approved, is_published)
}

test "an issue's number follows the highest, even if earlier ones were removed" {
  for name in ["issue-9", "issue-10", "issue-x"] { io.make_folders("closure/{name}") }
  expect publish(closure(), sample_notices()) == Issue { name: "issue-11", is_new: true }
}

test "a change to either language alone is a new issue, and the old one stays as it was" {
  (welsh, english) = each(("Gwaith dŵr.", "Gas works."), ("Gwaith nwy.", "Water works."))
  changed = Draft { ..sample_draft(), reason: reviewed(welsh, english) }
  approved = approval.approve(changed, sample_tables()) else panic("it's reviewed")
  io.make_folders("closure")
  expect publish(closure(), sample_notices()) == Issue { name: "issue-1", is_new: true }
  expect publish(closure(), approved) == Issue { name: "issue-2", is_new: true }
  expect io.read_text("closure/issue-1/welsh.txt").contains("Rheswm: Gwaith nwy.\n")
  expect io.read_text("closure/issue-1/english.txt").contains("Reason: Gas works.\n")
  expect io.read_text("closure/issue-2/welsh.txt").contains("Rheswm: {welsh}\n")
  expect io.read_text("closure/issue-2/english.txt").contains("Reason: {english}\n")
}

test "the reply and the latest issue may be links, but not out of the folder" {
  io.make_folders("closure")
  _ = publish(closure(), sample_notices())
  io.rename("closure/issue-1", "closure/sent")
  file_details.make_symlink("sent", "closure/issue-1")
  expect publish(closure(), sample_notices()) == Issue { name: "issue-1", is_new: false }

  for path in ["closure/reply.csv", "reply.csv"] { Fs.files[path] = copy samples.headings.bytes }
  file_details.make_symlink("reply.csv", "closure/from-translator.csv")
  expect load_reply(closure()) == []
  io.remove("closure/from-translator.csv")
  file_details.make_symlink("../reply.csv", "closure/from-translator.csv")
  expect load_reply(closure()) fails BadReply.unreadable(_)
}
