// Any name that's allowed has to wrap, even one with no spaces.
import test_tabs { css }
import server/scenarios
import ../share/case_details { PersonName }
import ./cases { open_case }
import ./interview { play_with_case }

with scenarios, test_tabs

fn longest(letter: Str) -> PersonName { PersonName.of(letter.repeat(100)) else panic("not a name") }

test "a case's name of 100 letters fits a phone, on its page and in the list" {
  play_with_case((_, ann, _) => {
    id = open_case(ann, longest("m"))
    tab = ann.open_tab(each("/cases/{id}", "/"))
    tab.resize(375, 800)
    expect tab.has_text(css("main"), longest("m")) and not tab.overflows_horizontally(css("html"))
  })
}
