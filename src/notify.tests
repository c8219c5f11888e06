test "only a whole READY=1 line counts" {
  expect says_ready(each("READY=1", "READY=1\n", "STATUS=up\nREADY=1\nMAINPID=7"))
  expect not says_ready(each("", "READY=0", "READY=10", "STATUS=before READY=1"))
}
