import test_tabs { BrowserTab, open_tab }
import ../rules/backup { Backup }
import ../rules/card { Gradebook }
import ../rules/recent { Recent }
import ../rules/samples { all_but, card_on, families_of }
import ./gradebook { gradebook_with }

with test_tabs

fn saved_by(tab: BrowserTab) -> Text {
  tab.click("Save to a file")
  files = tab.downloads()
  expect files.size == 1 and files[0].name.ends_with(".json")
  files[0].text()
}

test "a file has the readable cards, the count and the list, even those that another tab just saved" {
  tab = gradebook_with([])
  cards = [card_on(2, 7, 12), card_on(1, 20, 24)]
  (seen, recent) = (all_but(families_of(:shell)), Recent { families: families_of(:beetle) })
  damaged = json.encode(Gradebook { cards }).replace(`"cards":[`, `"cards":[{"fin,`)
  tab.store(:local, "gradebook", damaged, is_heard: false)
  tab.store(:local, "seen", json.encode(seen), is_heard: false)
  tab.store(:local, "recent", json.encode(recent), is_heard: false)
  expect json.decode<Backup>(saved_by(tab)) == Backup { seen, recent, cards }
}

test "a damaged count isn't passed off as an empty one" {
  tab = gradebook_with([card_on(1, 7, 12)])
  tab.store(:local, "seen", `{"families":[1]}`)
  expect json.decode<Backup>(saved_by(tab)).seen is none
}
