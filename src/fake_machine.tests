// Helpers for tests that launch fake services.
import system { FakeDisk }

// The files in /proc for the first few fake processes. Each has computed for 3 ms and queued for
// 2 ms, is asleep, and is in its own group. The files outlast the processes, so they don't name the
// profiler as the parent, or its cleanup would wait for them.
pub fn proc_files() -> List<(Text, Text)> {
  var files = List<(Text, Text)>()
  for pid in 4_000_000..4_000_020 {
    files.push(("/proc/{pid}/stat", stat(pid, parent: 1, group: pid)))
    files.push(("/proc/{pid}/task/{pid}/stat", "{pid} (service) S 1"))
    files.push(("/proc/{pid}/task/{pid}/schedstat", "3000000 2000000 1"))
  }

  files
}

// What /proc/PID/stat holds.
pub fn stat(pid: Int, parent: Int, group: Int, state: Str = "S", threads: Int = 1) -> Text {
  "{pid} (a) Z (b) {state} {parent} {group} 7 0 -1 0 0 0 0 0 0 0 0 0 20 0 {threads} 0 99 0\n"
}

pub fn disk_with_proc() -> FakeDisk {
  var disk = FakeDisk.new()
  for (path, contents) in proc_files() { disk.files[path] = contents.bytes }
  disk
}
