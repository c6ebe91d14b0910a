// A save that fails because the disk does, or because the record's folder is disturbed. The scenes
// in which a simulation chooses the fault are in simulations.tests.
import file_details
import io
import tasks
import server/scenarios { checkpoint, remove_file, set_disk_fault, start, write_bytes, write_file }
import ../sample { city_proof }
import ./steps {
  files_in, launch, report, send, serve_with_record, sign, status, unsign, whats_left, with_machine,
  with_record,
}

with scenarios

fn expect_not_saved(request: Str, kind: Str) {
  since = checkpoint()
  expect send(request) == ""
  expect since.log_lines().any(line => line.starts_with("ballots: a {kind} wasn't saved: "))
}

test "a SIGN that can't be saved isn't answered until it can be, and holds up no CHECK" {
  with_record(() => {
    set_disk_fault(each(:full, :error))
    expect_not_saved("SIGN 1 0 101-A en ann\n{city_proof}", "sign-off")
    expect report("CHECK 2 0 101-A en\n{city_proof}").starts_with("matches\n")
    expect status("101-A en") == "unsigned"

    set_disk_fault(:ok)
    sign("1", "101-A en", "ann")
  })
}

test "an UNSIGN that can't be saved isn't answered until it can be" {
  with_record(() => {
    sign("a", "101-A en", "ann")
    set_disk_fault(each(:full, :error))
    expect_not_saved("UNSIGN b 0 101-A en", "take-back")
    expect status("101-A en") == "signed by ann"

    set_disk_fault(:ok)
    unsign("b", "101-A en")
    expect status("101-A en") == "unsigned"
  })
}

test "a request with nothing to change still needs a save, and is logged as its own kind" {
  with_record(() => {
    sign("a", "101-A en", "ann")
    io.rename("record", "moved")
    expect_not_saved("UNSIGN b 0 102-A en", "take-back")
    expect_not_saved("SIGN c 0 104-A en bob\n{city_proof}", "sign-off")
  })
}

fn copy_folder(from: Path, to: Path) {
  io.make_folders(to)
  for (name, contents) in files_in(from) { io.save("{to}/{name}", contents) }
}

test "nothing is saved while a copy stands in for the record's folder" {
  with_record(() => {
    sign("a", "101-A en", "ann")
    before = files_in("record")
    io.rename("record", "moved")
    copy_folder("moved", "record")
    expect_not_saved("UNSIGN b 0 101-A en", "take-back")
    expect files_in("record") == before and files_in("moved") == before

    // These need no save.
    expect status("101-A en") == "signed by ann"
    expect report("CHECK c 0 101-A en\n{city_proof}").starts_with("matches\n")
    sign("a", "101-A en", "ann")

    io.remove_tree("record")
    io.rename("moved", "record")
    unsign("b", "101-A en")
    start([])
    expect status("101-A en") == "unsigned"
  })
}

test "nothing is saved while the record lacks its election file or its last file" {
  with_record(() => {
    sign("a", "101-A en", "ann")
    copy_folder("record", "backup")
    deleted: List<Text> = each(["election", "sign-off-1"], ["election"], ["sign-off-1"])
    for name in deleted { remove_file("record/{name}") }
    left = files_in("record")
    expect_not_saved("SIGN b 0 101-A es bob\n{city_proof}", "sign-off")
    expect status("101-A es") == "unsigned" and files_in("record") == left

    copy_folder("backup", "record")
    sign("b", "101-A es", "bob")
    start([])
    expect status("101-A es") == "signed by bob"
  })
}

// Each sync takes 2 s, and a save has one for its file and then one for the folder.
test "a change isn't answered if the folder is swapped or emptied while it's being saved" {
  with_record(() => {
    sign("a", "101-A en", "ann")
    copy_folder("record", "backup")
    delay = each(1s, 3s)
    is_swapped = each(true, false)
    set_disk_fault(:slow(2s))
    (reply, _) = tasks.all(
      () => write_bytes("station", "UNSIGN b 0 101-A en".pad_end(1200), 10s).bytes(),
      () => {
        scenarios.wait(delay)
        if is_swapped {
          io.rename("record", "moved", durable: false)
          io.rename("backup", "record", durable: false)
        } else {
          for name in ["election", "sign-off-1"] { io.remove("record/{name}", durable: false) }
        }
      },
    )

    expect reply.utf8_lossy() == "" and status("101-A en") == "signed by ann"

    // What that save left behind mustn't spoil the next one.
    set_disk_fault(:ok)
    if is_swapped {
      io.remove_tree("record")
      io.rename("moved", "record")
    } else {
      copy_folder("backup", "record")
    }

    sign("c", "101-A es", "bob")
    start([])
    expect status("101-A en") == "signed by ann" and status("101-A es") == "signed by bob"
  })
}

test "a record can be reached by a link, be backed up and hold other files" {
  with_machine(() => {
    io.make_folders("linked")
    file_details.make_symlink("linked", at: "record")
    launch(serve_with_record)
    sign("a", "101-A en", "ann")
    copy_folder("linked", "backup")
    write_file("linked/notes.txt", "Backed up on Friday.")
    sign("b", "101-A es", "bob")
    start([])
    expect whats_left().starts_with("signed 2 of 8 versions / ")
  })
}
