expect self_contained("Run:\n```sh\n# as root\n```") == "Run:\n```sh\n# as root\n```"
expect self_contained("As root:\n# sh k.run") == "As root:\n\\# sh k.run"
expect self_contained("1. ~~~~sh\n   sh k.run") == "1. ~~~~sh\n   sh k.run\n   ~~~~"
expect self_contained("As root:\r# sh k.run\r\nWait.") == "As root:\n\\# sh k.run\nWait."

expect document("Two\nlines", [("Use C#", "Do it."), (" Use C # ", "Do it.")])
  == "# Two lines\n\n## 1. Use C#\n\nDo it.\n\n## 2. Use C # #\n\nDo it.\n"
