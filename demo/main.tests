import system { FakeStdout }

test "the plan falls, is defended, and then hangs on a standoff" {
  var stdout = FakeStdout.new()
  with Console = edit stdout { main() }
  expect stdout.out.utf8_lossy() == """
    Ann: Cache the prices [defeated]
      defeated by: Bo: They'd go stale [accepted, unchallenged]

    Ann: Cache the prices [accepted]
      challenged by: Bo: They'd go stale [defeated]
        answered by: Ann: Each write clears the cache [accepted, unchallenged]

    Ann: Cache the prices [undecided]
      challenged by: Bo: They'd go stale [defeated]
        answered by: Ann: Each write clears the cache [accepted, unchallenged]
      challenged by: Cy: They won't fit in memory [undecided]
        challenged by: Di: They take 40 MB [undecided]
          challenged by: Cy: They won't fit in memory [undecided, circular]

    Way 1 to settle it accepts:
      Ann: Cache the prices
      Di: They take 40 MB
    Way 2 to settle it accepts:
      Cy: They won't fit in memory

    """
}
