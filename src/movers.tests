import test_tabs { css, wait }
import time
import server/scenarios
import ./entries
import ./main { play }
import ./support/diaries { mover, write }
import ./support/fixtures { ann_dates, cy_dates, sam_dates }
import ./support/samples { day }

test "movers who share are listed, and only finished stages set the pace"
    with scenarios, test_tabs {
  play(() => {
    tab = mover("cy", cy_dates, :waiting).open_tab("/movers")
    expect tab.is_visible("Other movers appear here once they've shared an entry.")

    ann = mover("ann", ann_dates, :living)
    for is_shared in [true, true, false] { _ = write(ann, "A", "2026-02-06", is_shared: is_shared) }
    _ = write(mover("sam", sam_dates, :settling), "B", "2026-05-06")
    dis_dates = "2026-12-01 2026-12-11 2027-04-01 2027-05-01 2027-06-01 2027-07-01"
    _ = write(mover("di", dis_dates, :waiting), "D", "2027-01-01")
    _ = write(mover("shy", ann_dates, :living), "S", "2026-02-06", is_shared: false)

    tab.reload()
    expect tab.texts(css(".who strong")) == ["You", "di", "ann", "sam"]
    expect tab.texts(css(".who small"))[2] == "Lagos → Calgary · 2 entries"
    expect tab.texts(css(".paces .figure"))
      == ["20 days", "120 days", "22 days", "41 days", "91 days"]
    expect tab.texts(css(".paces dd:not(.figure)"))[..4]
      == ["Median of 3 movers", "Between 10 and 61", "Median of 2 movers", "Between 40 and 200"]

    // Sam's move is the longest. It's 406 days, with his last stage as he planned it.
    // The piece for his 10 days of packing is too narrow to show its number.
    expect tab.texts(css(".moves li:nth-child(4) .stage-bar span")) == ["61", "200", "60", "75"]
    expect tab.attribute(css(".moves li:nth-child(4) .stage-packing"), "data-tip")
      == "Packing up: 10 days"
    expect tab.count(css(".moves li:nth-child(4) .planned")) == 1
    expect tab.attribute(css(".moves li:nth-child(3) .stage-waiting"), "style") is some(style)
      and style.contains("9.85%")
  })
}

test "the median of two movers is rounded down" with scenarios, test_tabs {
  play(() => {
    _ = write(mover("ann", ann_dates, :living), "A")
    _ = write(mover("di", ann_dates.replace("03-06", "03-09"), :living), "D")
    tab = mover("cy", cy_dates, :waiting).open_tab("/movers")
    expect tab.texts(css(".paces .stage-waiting dd"))
      == ["41 days", "Median of 2 movers", "Between 40 and 43"]
  })
}

test "a mover's page draws each entry from their day to the reader's" with scenarios, test_tabs {
  play(() => {
    ann = mover("ann", ann_dates, :living)
    ids = [write(ann, "Medical", "2026-02-04"), write(ann, "Looking back", "2026-08-11")]
    _ = write(mover("sam", sam_dates, :living), "Not Ann's", "2026-05-06")
    tab = mover("cy", cy_dates, :waiting).open_tab("/movers")
    tab.click("ann")
    expect tab.texts(css("h3")) == ["Medical", "Looking back"]
    expect tab.texts(css("figure > p")) == ["ann · 208 days", "You · 295 days"]

    // It's 30 days into Ann's 208, and 56 into Cy's 295.
    line = css("figure line")
    expect tab.attribute(line, "x1") == "14.42%" and tab.attribute(line, "x2") == "18.98%"
    expect tab.attribute(css("polygon.stage-waiting"), "points")
      == "9.62,0 28.85,0 44.41,100 10.51,100"

    // Today is 50 days into Cy's.
    expect tab.attribute(css("figure .pin"), "style")?.contains("16.95%") == true

    for id in ids { ann.send(Server.entries.withdraw(id)) }
    tab.reload()
    expect tab.is_visible("This mover isn't sharing any entries.")
  })
}

test "the keyboard can find the length of a stage that's too narrow for its number"
    with scenarios, test_tabs {
  play(() => {
    _ = write(mover("sam", sam_dates, :settling), "B", "2026-05-06")
    tab = mover("cy", cy_dates, :waiting).open_tab("/movers")
    tab.press_in("sam", "tab")
    wait(1s)
    expect tab.texts(css("[role=tooltip]")) == [
      "Gathering papers: 61 days. Waiting for the permit: 200 days. Packing up: 10 days. "
        + "Finding a home: 60 days. Settling in: 75 days planned",
    ]
  })
}

// ## Long moves

test "a move of over 730 days is shown as cut, with its total" with scenarios, test_tabs {
  play(() => {
    first_three = "2023-01-01 2023-03-01 2024-09-01"
    bo = mover("bo", "{first_three} 2025-01-10 2025-03-01 2026-03-01", :living)
    di = mover("di", "{first_three} 2024-12-31 2024-12-31 2024-12-31", :living)
    for who in [bo, di] { _ = write(who, "Forms", "2023-02-01") }

    tab = mover("cy", cy_dates, :waiting).open_tab("/movers")
    expect tab.texts(css(".moves li:has(.stage-bar.cut) strong")) == ["bo"]
    expect tab.texts(css(".moves .total")) == ["1,155 days in all, cut off at 730"]
  })
}

test "any bar, even the reader's own, either has the whole move or gives its total"
    with scenarios, test_tabs {
  lengths = each([
    [0, 0, 0, 0, 729],
    [146, 146, 146, 146, 146],
    [146, 146, 146, 146, 147],
    [730, 0, 0, 0, 1],
    [700, 1_500, 0, 10, 10],
    [9_000, 1, 1, 1, 1],
  ])
  is_own = each(true, false)
  play(() => {
    dates = milestones_after("2000-01-01", lengths)
    _ = write(mover("sam", if is_own { sam_dates } else { dates }, :living), "B", "2026-05-06")
    tab = mover("cy", if is_own { dates } else { sam_dates }, :living).open_tab("/movers")
    row = ".moves li:nth-child({if is_own { 1 } else { 2 }})"
    total = lengths.sum()
    expect tab.count(css(".stage-bar.cut")) == Int(total > 730)
    expect tab.has_text(css(row), "{total.with_commas()} days") == (total > 730)

    // No piece, and so no number, is hidden past the end, and both bars are to one scale.
    expect not tab.overflows_horizontally(css(".stage-bar"))
    [first, second] = tab.bounding_boxes(css(".stage-bar")) else panic("not two bars")
    expect first.width == second.width
  })
}

fn milestones_after(first: Str, lengths: [Int]) -> Text {
  var date: time.Date = day(first), dates = Text(first)
  for length in lengths {
    date = date.plus_days(length) else panic("out of range")
    dates.add(" {date}")
  }

  dates
}
