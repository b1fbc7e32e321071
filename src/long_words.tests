// Whatever people type has to wrap, even if it's one word of the greatest length that's allowed.
import calls { Edit }
import test_tabs { BrowserTab, css, wait }
import server/scenarios
import ../share/profile { Profile }
import ./main { play }
import ./responses
import ./support/accounts { invited, signed_in }
import ./support/diaries { mark, mover, revise, set_dates, write }
import ./support/fixtures { ann_dates, cy_dates, write_fingerprints }
import ./support/lists { add_to_list, write_todo }
import ./support/samples { sample_deadline, sample_profile }

fn word(length: Size) -> Text { "W".repeat(length) }

test "a long name and title leave Review's columns in view, and fit a phone"
    with scenarios, test_tabs {
  play(() => {
    (ann, ann_id) = invited("ann", full_name: word(100))
    set_dates(ann, ann_dates, :living)
    _ = write(ann, word(120), "2026-01-27")

    office = signed_in("admin").open_tab("/review")
    headers = office.bounding_boxes(css("th"))
    expect headers.size == 6 and headers.all(box => box.x >= 0.0 and box.x + box.width <= 1_280.0)

    phone = mover("cy", cy_dates, :waiting).open_tab("/")
    phone.resize(390, 800)
    for path in ["/movers/{ann_id}", "/movers", "/", "/timeline"] {
      phone.visit(path)
      expect phone.has_text(css("main"), word(100))
      expect not phone.overflows_horizontally(css("html"))
    }
  })
}

test "the longest word in every field fits every screen, dialog and tip" with scenarios, test_tabs {
  set_time_limit(2m)
  width = each(390, 820, 1_280)
  play(() => {
    profile = Profile { ..sample_profile(), origin: word(60), city: word(60) }
    (ann, ann_id) = invited(word(60).lower_ascii(), full_name: word(100))
    (kim, _) = invited("kim", :admin, full_name: word(100))
    set_dates(ann, ann_dates, :living, profile: profile)
    set_dates(kim, cy_dates, :waiting, profile: profile)
    (body, deadline) = (word(5_000), sample_deadline(word(120), 30, province: :alberta))
    id = write(ann, word(120), "2026-01-27", body: body, deadline: deadline)
    own_id = write(kim, word(120), "2027-02-16", body: body, deadline: deadline)
    marked_id = write(ann, word(120), "2026-01-28", body: body, deadline: deadline)
    bo = invited("bo", full_name: word(100)).0
    set_dates(bo, ann_dates, :living)
    added_id = write(bo, word(120), "2026-01-29", body: body, deadline: deadline)
    for source in [copy added_id, copy marked_id] { add_to_list(kim, source) }
    revise(bo, added_id, it => { it.deadline = sample_deadline(word(120), 365) })
    _ = write_todo(kim, word(120), 30)

    // so it's suggested
    revise(ann, id, it => {
      it.deadline = sample_deadline(word(120), 31, province: :alberta)
    })

    mark(kim, marked_id, word(500))
    mark(signed_in("admin"), own_id, word(500))
    invited("cy", full_name: word(100)).0.send(Server.responses.report(id, word(500)))

    tab = kim.open_tab("/")
    tab.resize(width, 800)
    for path in [
      "/timeline", "/movers", "/diary/{own_id}", "/dates", "/account", "/people", "/review",
      "/review/{id}", "/review/{marked_id}", "/todo", "/entries/{id}", "/", "/movers/{ann_id}",
    ] {
      tab.visit(path)
      expect_to_fit(tab, width)
      if path is "/" | "/todo" { expect tab.texts(css(".suggestions .task")) == [word(120)] }
    }

    // A scroll hides a tip, and if `hover` has to scroll, that event can come after the pointer's.
    // So the window is made tall enough to show the dot.
    dot = css("figure circle:last-child")
    tab.resize(width, 1_600)
    expect tab.bounding_boxes(dot).all(box => box.y >= 0.0 and box.y + box.height <= 1_600.0)
    tab.hover(dot)
    wait(1s)
    expect tab.texts(css("[role=tooltip]")) == [word(120)]
    expect_to_fit(tab, width)

    tab.resize(width, 800)
    tab.click("Report {word(120)} as out of date")
    expect_to_fit(tab, width)
    tab.click("Cancel")

    tab.visit("/todo")
    for button in [css("[aria-label^=Edit]"), css(".todo:last-child [aria-label^='Remove W']")] {
      tab.click(button)
      expect_to_fit(tab, width)
      tab.click("Cancel")
    }

    tab.visit("/diary")
    expect_to_fit(tab, width)
    tab.click("Delete {word(120)}")
    expect_to_fit(tab, width)
  })
}

test "staff's six tabs fit the header at every width" with scenarios, test_tabs {
  set_time_limit(2m)
  play(() => {
    tab = invited("kim", :admin, full_name: word(100)).0.open_tab("/todo")
    for width in [320, 390, 768, 769, 820, 927, 928, 1_087, 1_088] {
      tab.resize(width, 800)
      parts = tab.bounding_boxes(css(".brand, .shell nav a, .shell > header > .row"))
      expect parts.size == 8
        and not tab.overflows_horizontally(css("html, .shell nav, .shell nav a"))
      expect parts[0].height < 40.0  // The brand is on one line.

      // style.css counts on the look's bar moving here.
      expect (parts[1].y > 400.0) == (width <= 768)
      for i in 1..parts.size {
        (left, right) = (parts[i - 1], parts[i])
        expect left.x + left.width <= right.x + 0.5 or (left.y - right.y).abs() > 100.0
      }
    }
  })
}

test "on a phone, Today's to-dos and suggestions each have the whole width"
    with scenarios, test_tabs {
  play(() => {
    cy = mover("cy", cy_dates, :waiting)
    _ = write_todo(cy, "Pack", 30)
    _ = write_fingerprints(mover("ann", ann_dates, :living))
    phone = cy.open_tab("/")
    phone.resize(390, 800)
    cards = phone.bounding_boxes(css(".where, .tasks"))
    expect cards.size == 3 and cards.all(card => card.width == cards[0].width)
  })
}

test "on a phone, Today's six milestone labels and their dates stay apart"
    with scenarios, test_tabs {
  set_time_limit(2m)
  play(() => {
    phone = mover("cy", cy_dates, :waiting).open_tab("/")
    for width in [320, 360, 390, 479, 480, 560] {
      phone.resize(width, 800)
      expect not phone.overflows_horizontally(css("html, .where"))
      for words in [css(".track strong"), css(".track small")] {
        boxes = phone.bounding_boxes(words)
        expect boxes.size == 6
        for i in 1..6 {
          expect boxes[i].x - (boxes[i - 1].x + boxes[i - 1].width) >= 4.0
        }
      }
    }
  })
}

// A page that doesn't scroll could still be hiding text, so this measures the text's boxes too.
fn expect_to_fit(tab: BrowserTab, width: Int) {
  boxes = css("h1, h2, h3, p, td, .list > li, .tasks li, .task, dialog, [role=tooltip]")
  expect not tab.overflows_horizontally(css("html")) and not tab.overflows_horizontally(boxes)
  expect tab.bounding_boxes(boxes).all(box => box.x >= 0.0 and box.x + box.width <= F64(width))
}
