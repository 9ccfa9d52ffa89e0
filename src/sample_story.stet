// The sample guide, and what its made-up testers have done so far. Steps are numbered from 1.
import ./records { Briefing, Note, Outcome, Title, Wording }

pub const title: Title = "Install the Kestrel agent on Linux"
pub const briefing: Briefing = "Use a fresh Ubuntu machine that you can run `sudo` on. Follow the words as they're written, even if you know a better way."

pub const testers: List<Text> = [
  "Priya Nair", "Tomás Reyes", "Mei Tanaka", "Jonas Berg", "Amara Okafor",
]

pub const steps: List<Wording> = [
  Wording {
    title: "Check the machine",
    instructions: "Kestrel needs a 64-bit machine. Run this, and check that it prints `x86_64`:\n```\nuname -m\n```",
  },
  Wording {
    title: "Download the installer",
    instructions: "Download it to your home folder:\n```\ncurl -O https://kestrel.example/kestrel.run\n```",
  },
  Wording {
    title: "Verify the download",
    instructions: "Check the installer against the published checksum.",
  },
  Wording {
    title: "Run the installer",
    instructions: "Run it, and accept the defaults:\n```\nsudo sh kestrel.run\n```",
  },
  Wording {
    title: "Create an access token",
    instructions: "Create a token in the console, and keep it for the next step.",
  },
  Wording {
    title: "Add the token to the config",
    instructions: "Open the agent's config file, and set `token` to the one that you created.",
  },
  Wording {
    title: "Open the firewall",
    instructions: "Allow the agent's port through the firewall:\n```\nsudo ufw allow $KESTREL_PORT\n```",
  },
  Wording {
    title: "Start the agent",
    instructions: "Start it now, and at every boot:\n```\nsudo systemctl enable --now kestrel\n```",
  },
  Wording {
    title: "See it in the console",
    instructions: "In the console, open Machines. Yours should be listed as Online within a minute.",
  },
]

// A tester is given by their place in `testers`.
pub type Event =
  | opens(tester: Int, step: Int)
  | tries(tester: Int, step: Int, outcome: Outcome, note: Note)
  | rewrites(step: Int, wording: Wording)
  | holds(step: Int)

const priya = 0
const tomas = 1
const mei = 2
const jonas = 3

pub const events: List<Event> = [
  :tries(priya, 1, :worked, ""),
  :tries(priya, 2, :worked, ""),
  :tries(tomas, 1, :worked, ""),
  :tries(priya, 3, :guessed, "I expected a command. I tried sha256sum, and compared it by eye."),
  :tries(tomas, 2, :worked, ""),
  :tries(tomas, 3, :helped, "Published where? I had to search the release notes."),
  :rewrites(3, Wording {
    title: "Verify the download",
    instructions: "Check the installer against its checksum. This should print `OK`:\n```\ncurl https://kestrel.example/SHA256SUMS | sha256sum -c\n```",
  }),
  :tries(priya, 4, :worked, ""),
  :tries(priya, 5, :stopped, "Which console? I thought that it meant my terminal."),
  :tries(tomas, 4, :guessed, "It asked for a region, and that has no default. I chose eu-west."),
  :tries(tomas, 5, :helped, "I asked in chat. Tokens are under Settings, and not under Agents."),
  :rewrites(5, Wording {
    title: "Create an access token",
    instructions: "In a browser, sign in to the console at `console.kestrel.example`. Choose Settings, then Tokens, then Create a token, and keep it for the next step.",
  }),
  :tries(priya, 5, :worked, "Much clearer, though by now I knew what to look for."),
  :tries(mei, 1, :worked, ""),
  :tries(
    priya,
    6,
    :guessed,
    "I expected a path. There are two files in /etc/kestrel, and I picked agent.toml.",
  ),
  :tries(mei, 2, :worked, ""),
  :tries(tomas, 6, :helped, "I found the file in the man page. Does the token need quotes?"),
  :tries(mei, 3, :worked, "It printed OK, as promised."),
  :tries(priya, 7, :helped, "$KESTREL_PORT is empty. A colleague told me that it's 7443."),
  :tries(jonas, 1, :worked, ""),
  :tries(priya, 8, :worked, ""),
  :tries(mei, 4, :worked, ""),
  :tries(jonas, 2, :worked, ""),
  :tries(tomas, 7, :stopped, "ufw says “Invalid syntax”. I expected the guide to name the port."),
  :holds(7),
  :opens(mei, 5),
  :opens(priya, 9),
]
