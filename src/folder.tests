import system { FakeDisk }
import ./fleet
import ./inputs
import ./spans

with Fs, Disk, FileInfo, FileControl = FakeDisk.new()

// Writes a file with one reading, whose value is also its minute.
fn write_reading(name: [u8], minute: u8) {
  Fs.write_file(
    "grid/{system.decode_file_name(name)}",
    "time,load_mva\n{spans.timestamp(minute)},{minute}\n",
  )
}

fn loads_of(id: Str) -> List<F64> {
  inputs.read_load("grid", fleet.unit_named(id, "north")).series.readings
    .map(reading => reading.value)
}

test "a folder's files are read in the order of their names' bytes, even if those aren't UTF-8" {
  // The last but one is the character that stands for the lone byte 0x80 in a listing.
  names: List<List<u8>> = [
    copy "10".bytes,
    copy "2-b".bytes,
    copy "2".bytes,
    copy "Z".bytes,
    copy "a".bytes,
    [0x80],
    copy "é".bytes,
    copy "\u{10FE80}".bytes,
    [0xFF],
  ]
  id = each("T1", "T\u{10FE80}")
  for at, name in reverse names { write_reading(concat(["load/{id}/", name, ".csv"]), u8(at)) }
  expect loads_of(id) == List.filled_by(names.size, at => F64(at))

  write_reading(concat(["load/{id}/", [0xFF], ".csv"]), 0)
  expect loads_of(id) fails BadFile { name, .. } and name == "load/{id}/\u{FFFD}.csv"
}

test "a subfolder is ignored whatever its name, and a link counts as what it leads to" {
  write_reading("load/T1/01.csv", 1)
  write_reading("load/T1/02.csv/02.csv", 2)
  write_reading("archive/03.csv", 3)
  file_details.make_symlink("../../archive/03.csv", "grid/load/T1/03.csv")
  file_details.make_symlink("../../archive", "grid/load/T1/04.csv")
  file_details.make_symlink("T1", "grid/load/T2")
  expect loads_of(each("T1", "T2")) == [1.0, 3.0]
}

test "a broken link isn't passed over, in a folder or as the single file" {
  write_reading("load/T1/01.csv", 1)
  link = each("load/T1/02.csv", "load/T1.csv")
  file_details.make_symlink("gone", path_of("grid", link))
  expect loads_of("T1") fails BadFile { name, reason: "no such file or folder" } and name == link
}

test "a mistake in an earlier file comes before a later file that can't be read" {
  write_reading("load/T1/01.csv", 2)
  write_reading("load/T1/02.csv", 1)
  Fs.write_file("grid/load/T1/03.csv", [0xFF])
  expect loads_of("T1") fails BadFile { name: "load/T1/02.csv", .. }
  write_reading("load/T1/02.csv", 3)
  expect loads_of("T1") fails BadFile { name: "load/T1/03.csv", .. }
}

test "a folder that can't be reached isn't taken for an empty one" {
  write_reading("load/T1/01.csv", 1)
  Fs.denied = ["grid/load/T1"]
  expect loads_of("T1") fails BadFile { name: "load/T1", reason: "access is denied" }
}

test "a file is no folder, and nor are the ids . and .." {
  id = each("T1", ".", "..")
  for name in ["01.csv", "load/01.csv", "load/T1"] { write_reading(name, 1) }
  expect loads_of(id) fails BadFile { name, reason: "no such file or folder" }
    and name == "load/{id}.csv"
  expect find("grid", "load/{id}") is :single_file
}
