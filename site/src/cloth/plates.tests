import test_tabs { BrowserTab, css, wait }
import ../helpers/playing { open_at, open_on_tuesday, open_page }
import ../helpers/reading { draws, plates }
import ../rules/samplers { Sampler }

with test_tabs

fn drawing(tab: BrowserTab, selector: Str) -> Text {
  tab.attribute(css("{selector} .sheen"), "d") else panic("nothing is drawn there")
}

test "the sign and the goal show today's pudding and its price" {
  tab = open_on_tuesday()
  expect tab.has_text(
    css(".goal"),
    "apple pie (which has a crust) only when offered the cheese sandwich",
  )

  // Edie has the cheese, in seat 5.
  expect drawing(tab, ".price") == drawing(tab, ".dish[data-place='5']")
  expect tab.count(css(".price [stroke='#e2711d']")) > 0
}

test "each plate's picture is of the food on its label, before lunch and after" {
  sampler = each(Sampler.all)
  tab = open_at(sampler)
  if each([false, true]) {
    tab.click("Ring the bell")
    tab.click("Skip ahead")
  }

  labels = plates(tab)
  for served in sampler.monday().lunch().first.plates {
    place = labels.find(served.label()) else panic("that food isn't on the cloth")
    expect draws(tab, ".dish[data-place='{place + 1}']", dish(served))
  }
}

fn positions(tab: BrowserTab) -> List<Text?> {
  List.filled_by(3, place => tab.attribute(css(".dish[data-place='{place + 1}']"), "style"))
}

test "halfway through a swap, its two sandwiches have left their plates and a third hasn't" {
  tab = open_page()
  laid = positions(tab)
  tab.click("Ring the bell")
  wait(800ms)
  halfway = positions(tab)
  expect halfway[0] != laid[0] and halfway[1] != laid[1] and halfway[2] == laid[2]
}
