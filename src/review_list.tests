import test_tabs { css, wait }
import server/scenarios
import ./main { play }
import ./support/accounts { signed_in }
import ./support/diaries { mark, mover, titles_in_review, write }
import ./support/fixtures { ann_cy_kim_and_fees, ann_dates, sam_dates }

test "the table is searched, filtered, sorted and paged" with scenarios, test_tabs {
  play(() => {
    (ann, _, kim, _) = ann_cy_kim_and_fees()
    sam = mover("sam", sam_dates, :living)
    mark(kim, write(sam, "rent", "2026-08-20", topic: :housing))
    _ = write(ann, "Scans", "2026-01-05", body: "It's $85.")

    expect titles_in_review(kim) == ["rent", "Scans", "Fees"]
    expect titles_in_review(kim, Query { sort: "title" }) == ["Fees", "rent", "Scans"]
    expect titles_in_review(kim, Query { sort: "-date" }) == ["rent", "Fees", "Scans"]
    expect titles_in_review(kim, Query { sort: "stage" }) == ["Scans", "Fees", "rent"]
    expect titles_in_review(kim, Query { filter: "stage:waiting,stage:landing" })
      == ["rent", "Fees"]
    expect titles_in_review(kim, Query { filter: "topic:everyday,status:outdated" }).is_empty()
    expect titles_in_review(kim, Query { page: 2, page_size: 2 }) == ["Fees"]

    tab = kim.open_tab("/review")
    tab.type(css("input[type=search]"), "$85")
    wait(2s)
    expect tab.texts(css("tbody a")) == ["Scans"] and tab.texts(css(".stats dd")) == ["0", "2", "1"]
  })
}

test "writers are sorted ignoring case, topics by their titles, and ties by date" with scenarios {
  play(() => {
    (ann, admin) = (mover("ann", ann_dates, :living), signed_in("admin"))
    _ = write(ann, "A", topic: :work)
    _ = write(ann, "B", "2026-02-12", topic: :health)
    _ = write(mover("Di", ann_dates, :living), "C", "2026-02-10", topic: :feelings)
    expect titles_in_review(admin, Query { sort: "writer" }) == ["B", "A", "C"]
    expect titles_in_review(admin, Query { sort: "-writer" }) == ["C", "A", "B"]
    expect titles_in_review(admin, Query { sort: "topic" }) == ["B", "C", "A"]
  })
}
