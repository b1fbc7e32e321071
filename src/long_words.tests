// Whatever people type has to wrap, even if it's one word of the greatest length that's allowed.
import test_tabs { css }
import server/scenarios
import ./account { signed_in }
import ./diary { mover, set_dates }
import ./entries { write }
import ./main { play }
import ./people { invited }
import ./timeline { anns_dates, cys_dates }

fn word(length: Size) -> Text { "W".repeat(length) }

test "a long name and title leave Review's columns in view, and fit a phone"
    with scenarios, test_tabs {
  play(() => {
    (ann, ann_id) = invited("ann", full_name: word(100))
    set_dates(ann, anns_dates, :living)
    _ = write(ann, "2026-02-06", word(120))

    office = signed_in("admin").open_tab("/review")
    headers = office.bounding_boxes(css("th"))
    expect headers.size == 6 and headers.all(box => box.x >= 0.0 and box.x + box.width <= 1_280.0)

    phone = mover("cy", cys_dates, :waiting).open_tab("/")
    phone.resize(390, 800)
    for path in ["/movers/{ann_id}", "/movers", "/", "/timeline"] {
      phone.visit(path)
      expect phone.has_text(css("main"), word(100))
      expect not phone.overflows_horizontally(css("html"))
    }
  })
}
