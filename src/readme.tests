// The example in README.md, as its reader would follow it. Change the two together.
import test_tabs { BrowserTab, css, open_tab }
import server/scenarios { becomes_true }
import ./account { join_by_form }
import ./main { play }

with scenarios, test_tabs

const draft = """
  ## Download
  Get kestrel.tar.gz.

  ## Start
  Run `kestrel start`.
  """

fn joining(link: Str, name: Str) -> BrowserTab {
  tab = open_tab(
    link[(link.find_bytes("/join/") else panic("it's an invitation"))..],
    browser: name,
  )
  join_by_form(tab, name)
  tab.click("Join as a tester")
  tab
}

fn log_success(tab: BrowserTab) {
  tab.click("It worked")
  tab.click("Log it")
}

test "the README's example runs as shown" {
  set_time_limit(2m)
  play(() => {
    wren = open_tab("/")
    join_by_form(wren, "wren")
    wren.click("New guide")
    wren.type("Title", "Install Kestrel")
    wren.click("Start the guide")
    wren.click("Paste a draft")
    wren.type("Markdown", draft)
    wren.click("Add these steps")

    wren.click("Testers")
    wren.click("Copy link")
    link = wren.copied() else panic("it has been copied")
    ann = joining(link, "ann")
    ann.click("Show step 1")
    ann.click("It stopped me")
    ann.type("What did you expect?", "Where from?")
    ann.click("Log it")
    wren.click("Control room")
    expect becomes_true(10s, () => wren.screen().contains("Where from?"))

    wren.click("Steps")
    wren.click("Download")
    expect wren.texts(css(".standing h2")) == ["Stopped someone"]
    wren.click("Rewrite")
    wren.type("Instructions", "Get kestrel.tar.gz from the releases page.")
    wren.click("Save the rewrite")
    expect wren.texts(css(".standing h2")) == ["Untried"]

    wren.click("Summary")
    expect wren.is_visible("You need a new tester for step 1.")
    expect wren.texts(css(".reserves b")) == ["ann"] and wren.is_visible("Unspoiled for step 2")

    ann.click("Read the rewrite")
    log_success(ann)
    expect becomes_true(10s, () => wren.is_visible("Needs a fresh reader"))
    bo = joining(link, "bo")
    bo.click("Show step 1")
    log_success(bo)
    expect becomes_true(10s, () => wren.is_visible("1 of 2 steps passed on first sight"))
  })
}
