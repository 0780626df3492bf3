import system { FakeStdout }

test "the plan falls, is defended, and then hangs on a standoff" {
  var stdout = FakeStdout.new()
  with Console = edit stdout { main() }
  expect stdout.out.utf8_lossy() == """
    Ann: Cache the prices [defeated]
      defeated by: Bo: They'd go stale [accepted, unchallenged]

    Ann: Cache the prices [accepted]
      challenged by: Bo: They'd go stale [defeated]
        answered by: Ann: Each write clears the cache [accepted, unchallenged]

    Ann: Cache the prices [undecided]
      challenged by: Bo: They'd go stale [defeated]
        answered by: Ann: Each write clears the cache [accepted, unchallenged]
      challenged by: Cy: They won't fit in memory [undecided]
        challenged by: Di: They take 40 MB [undecided]
          challenged by: Cy: They won't fit in memory [undecided, circular]

    Way 1 to settle it accepts:
      Ann: Cache the prices
      Di: They take 40 MB
    Way 2 to settle it accepts:
      Cy: They won't fit in memory
    "Cache the prices" can stand, but needn't.

    Suppose that Di is right.
    Way 1 to settle it accepts:
      Ann: Cache the prices
      Di: They take 40 MB
    "Cache the prices" stands however the rest is settled.

    Suppose instead that Cy is right, Bo is wrong, and the plan stands.
    Take back one of these rulings:
      Cy: They won't fit in memory [accepted]
      Ann: Cache the prices [accepted]

    """
}
