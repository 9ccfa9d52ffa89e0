expect self_contained("Run:\n```sh\n# as root\n```") == "Run:\n```sh\n# as root\n```"
expect self_contained("As root:\n# sh k.run") == "As root:\n\\# sh k.run"
expect self_contained("1. ~~~~sh\n   sh k.run") == "1. ~~~~sh\n   sh k.run\n   ~~~~"
