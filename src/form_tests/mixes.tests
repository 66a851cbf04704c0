// The page of mixes.
import server/scenarios { read_file }
import ../catalog { Catalog }
import ../fixtures { riverside }
import ../main { on_machine, open_saved, press, saved_request, with_sample }
import ../mixes { Aim }
import ../plan { Plan }
import ../request { Request }
import ../requisition

test "the mix that's chosen on the screen is saved, and is the one that's written" with scenarios {
  aim = each(Aim.all)
  on_machine(() => {
    form = open_saved(riverside(), with_sample)
    press(form, "3{"\x1b[B".repeat(Int(aim))}w", "Written to requisition.txt")
    chosen = Request { ..riverside(), mix: aim }
    expect saved_request() == chosen
    expect read_file("camp/requisition.txt") == requisition.text(Plan(Catalog.sample(), chosen))
  })
}
