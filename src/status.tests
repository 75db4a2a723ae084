import ./algebra/matrix { matrix_of }
import ./helpers/clock { march }

test "the deadline's own second is on time, and the next is late" {
  (after, mark) =
    each((-1ms, Status.on_time), (0ms, Status.on_time), (999ms, Status.on_time), (1s, Status.late))
  deadline = march("08 17:00")
  expect mark_of(Attempt(matrix_of("1 3"), deadline + after), deadline) == mark
  expect mark_of(Attempt(matrix_of("2 6"), deadline + after), deadline) == Status.working
}
