import test_tabs { css, wait }
import server/scenarios
import ./entries
import ./main { play }
import ./support/accounts { signed_in }
import ./support/diaries { as_seen, mark, write }
import ./support/fixtures { ann_cy_and_bo, write_fingerprints }

test "an entry can be read by itself, for as long as it's on the reader's timeline"
    with scenarios, test_tabs {
  cause = each("withdrawn", "marked", "deleted")
  play(() => {
    (ann, cy, _) = ann_cy_and_bo()
    _ = write(ann, "Photos", "2026-01-30")
    id = write_fingerprints(ann)
    tab = cy.open_tab("/entries/{id}")
    expect tab.texts(css(".when, h3, .entry-body, .due")) == [
      "In 31 days for you · Waiting for the permit",
      "Fingerprints",
      "About Fingerprints.",
      "Due Mar 12, 2027",
    ]

    match cause {
      "withdrawn" => ann.send(Server.entries.withdraw(id))
      "marked" => mark(signed_in("admin"), id)
      else => ann.send(Server.entries.delete(as_seen(ann, id)))
    }

    wait(2s)
    expect tab.texts(css("h1, h3")) == ["That entry is no longer shared."]
    expect ann.post_call(Server.single_entry.open(id)).status()
      == if cause == "deleted" { 404 } else { 200 }
  })
}
