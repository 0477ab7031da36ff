// Follows "Try it" in README.md, so change the two together. Scenes play in 2027.
import test_tabs { css, open_tab }
import server/scenarios { wait }
import ./account { join_by_form }
import ./main { play }
import ./plan_screen { Figures, figures }

test "the README's example runs as shown" with scenarios, test_tabs {
  play(() => {
    ann = open_tab("/")
    join_by_form(ann, "Ann")
    ann.click("My rooms")
    ann.click("Post a room")
    ann.type("Title", "Sunny attic")
    ann.type("Neighborhood and city", "Oakland")
    ann.type("Empty from", "2028-06-01")
    ann.type("Back on", "2028-09-01")
    ann.type("Monthly rent ($)", "900")
    ann.type("Cleaning days", "2")
    ann.click("Post my room")

    bo = open_tab("/", browser: "private")
    join_by_form(bo, "Bo")
    bo.click("Sunny attic")
    for (check_in, check_out, price) in [
      ("06-01", "09-01", "2100"),
      ("06-01", "06-24", "690"),
      ("06-26", "08-07", "840"),
      ("08-09", "09-01", "920"),
    ] {
      bo.type("Check-in", "2028-{check_in}")
      bo.type("Check-out", "2028-{check_out}")
      bo.type("Total price ($)", price)
      bo.click("Send offer")
    }

    wait(15s)
    rows = css("td :is(.price, .badge)")
    expect ann.texts(rows).join(" ")
      == "$690 Suggested $840 Suggested $920 Suggested $2,100 Lowers total by $350"
    expect ann.is_visible("The best plan covers 90% of your rent")
    at_first = Figures {
      rent: "$2,700",
      accepted: "$0",
      uncovered: "$2,700",
      best_total: "$2,450",
      at_best: :uncovered("$250"),
    }

    expect figures(ann) == at_first

    ann.click("Accept Bo's $690 for Jun 1 – Jun 24")
    ann.click(css("dialog button", text: "Accept"))
    expect figures(ann) == Figures { ..at_first, accepted: "$690", uncovered: "$2,010" }
    expect ann.texts(rows).join(" ")
      == "$690 Accepted $840 Suggested $920 Suggested $2,100 Dates taken"
  })
}
