expect blocks("") == []
expect blocks("One\ntwo\n\n\nThree") == [:prose("One\ntwo"), :prose("Three")]

expect blocks("Run:\n```sh\na\n\n  b\n```\nDone")
  == [:prose("Run:"), :code("a\n\n  b"), :prose("Done")]

expect blocks("```\nnever closed") == [:code("never closed")]

expect pieces("Run `ls` now") == ["Run ", "ls", " now"]
expect pieces("Press ` once") == ["Press ` once"]
