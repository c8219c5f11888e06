import system { FakeDisk }

test "a sample comes from the main thread's two files"
    with Fs, Disk, FileInfo, FileControl = FakeDisk.new() {
  Fs.files["/proc/42/task/42/stat"] = "42 (maps) D 1 42 42 0 -1\n".bytes
  Fs.files["/proc/42/task/42/schedstat"] = "101946648 3934509 34\n".bytes
  expect sample(42) == Sample { wait: :storage, computing: 101_946, queueing: 3934, turns: 34 }
  expect sample(43) fails SampleError.unreadable(_)
}

fn parsed_wait(stat: Str) -> Wait? { (parse(stat, "0 0 1") else panic("it's valid")).wait }

test "each state has its category" {
  expect parsed_wait("1 (a) R 0") is none
  expect parsed_wait("1 (a) S 0") == :sleep
  expect parsed_wait("1 (a) {each("T", "t", "Z")} 0") == :other
}

test "a thread's name can't pass for its state" { expect parsed_wait("1 (a) D (b) S 0") == :sleep }

test "counters that are missing or switched off aren't taken for an idle thread" {
  expect parse("1 (a) S 0", each("0 0 0\n", "", "1 2", "x 2 3", "-1 2 3")) is none
}
