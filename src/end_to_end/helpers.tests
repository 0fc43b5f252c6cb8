// What the end-to-end tests share: a sample of inputs, and short ways to write others.
import crc
import server/scenarios { CommandResult, run_command, write_file }
import /src/extents { Extents }
import /src/main { with_machine }

with main

pub const arguments = "--folder data --manifest manifest.csv --log a.csv"

// Each is the start of a row of passes.
pub const mon = "mon,2027-03-01T00:00:00Z"
pub const tue = "tue,2027-03-02T00:00:00Z"
pub const wed = "wed,2027-03-03T00:00:00Z"

pub const schedule_header = "action,pass,file,offset,length,overwritten_at,reason"

// Runs the scene with the inputs that `arguments` names: a partly received image, and a radar file
// that hasn't begun.
pub fn with_downlink(scene: fn()) {
  with_machine(() => {
    write_file(
      "manifest.csv",
      "file,size,overwritten_at\nimage,30,2100-01-02T00:00:00Z\nradar,10,2100-01-01T00:00:00Z\n",
    )
    write_file("a.csv", "file,offset,length\nimage,0,4\nimage,16,4\n")
    write_file("data/image", concat(["abcd", List.filled(16, u8(0)), "wxyz"]))
    scene()
  })
}

// How a run ends if an input is bad.
pub fn bad_input(message: Str) -> CommandResult {
  CommandResult { exit_code: 1, stderr: "downlink: {message}\n" }
}

// Writes the inputs that `arguments` names, and adds the manifest's header. From then on, no file
// has a hole.
pub fn write_solid(manifest: Str, log: Str, files: [(Str, Str)]) {
  write_file("manifest.csv", "file,size,overwritten_at\n{manifest}\n")
  write_file("a.csv", log)
  for (name, contents) in files { write_file("data/{name}", contents) }
  Extents.has_hole = false
}

// A dot in a file's contents is a byte that hasn't arrived. The pieces between the dots are
// logged with their checksums, since the fake's hole would otherwise dispute them.
fn write_received(manifest: Str, contents: Str) {
  write_file("manifest.csv", "file,size,overwritten_at\n{manifest}\n")
  write_file("data/a", contents)
  var log = "file,offset,length,crc32\n", at = 0
  for piece in contents.split('.') {
    log.add("a,{at},{piece.size},{crc.crc32(0, piece).hex(8)}\n")
    at += piece.size + 1
  }

  write_file("a.csv", log)
}

// Plans a resend at the time of `mon`. The manifest has no header, and the contents are file a's.
pub fn plan_march(manifest: Str, contents: Str, options: Str) -> CommandResult {
  write_received(manifest, contents)
  run_command("plan {arguments} --at 2027-03-01T00:00:00Z {options}")
}

// Like `plan_march`. The passes have no header either, but `sent` is a whole file.
pub fn schedule(
  manifest: Str,
  contents: Str,
  passes: Str,
  sent: Str? = none,
  options: Str = "",
) -> CommandResult {
  write_received(manifest, contents)
  write_file("passes.csv", "pass,at,commands,bytes\n{passes}\n")
  command = "schedule {arguments} --passes passes.csv {options}"
  rows = sent else return run_command(command)
  write_file("sent.csv", rows)
  run_command("{command} --sent sent.csv")
}
