// What can happen to a tab in the middle of a route.
import test_tabs { BrowserTab, open_tab }

// `why` is a word of what she's told if it makes the round start over.
pub table Interruption | why: Str      | leaves_tab: Bool {
  hiding               | "hidden"      | false
  help                 | "dialog"      | false
  asking_to_end        | "dialog"      | false
  reload               | "reload"      | true
  hiding_and_reload    | "reload"      | true
  closing              | "reload"      | true
  another_tab          | "another tab" | true
}

// Gives the tab that she then plays in.
pub fn interrupt(tab: BrowserTab, how: Interruption, end_button: Str = "End outing") -> BrowserTab {
  match how {
    :hiding | :hiding_and_reload => tab.hide()
    :help => tab.click("How it works")
    :asking_to_end => tab.click(end_button)
    :closing => tab.close()
    :reload | :another_tab => {}
  }

  match how {
    :hiding => tab.show()
    :help => tab.click("Got it")
    :asking_to_end => tab.click("Keep climbing")
    :reload | :hiding_and_reload => {
      tab.reload()
      tab.show()
    }
    :closing | :another_tab => {}
  }

  next = if how is :closing | :another_tab { open_tab("/") } else { tab }
  if how.leaves_tab { next.click("Carry on") }
  next
}

// Another tab does these things while this one is frozen, so that it hears nothing of them.
pub fn unheard(tab: BrowserTab, steps: fn(BrowserTab)) {
  other = open_tab("/", browser: "elsewhere")
  keys = ["outing", "logbook", "logbook.trials"]
  for key in keys { other.store(:local, key, tab.stored(:local, key)) }
  steps(other)
  for key in keys {
    tab.store(:local, key, other.stored(:local, key), is_heard: false)
  }
}
