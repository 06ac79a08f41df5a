// Escape, with each thing that can be in hand and each thing that could take the key first.
import test_tabs { BrowserTab, css, role, wait }
import ./left_alone { SpareTime }
import ./playing { Busy, heard, open_paused, open_season, point_at_cell }

with test_tabs, SpareTime = Busy {}

type Held = chosen_fence | dragged_fence | broom

fn take_hold(tab: BrowserTab, held: Held) {
  match held {
    :chosen_fence => tab.press("2")
    :broom => tab.press("b")
    :dragged_fence => {
      point_at_cell(tab, 19, 36)
      tab.pointer_down()
      point_at_cell(tab, 19, 34)
    }
  }
}

// Whatever is still in hand answers to the arrows, or has been carried off.
fn has_let_go(tab: BrowserTab) -> Bool {
  tab.press("up")
  heard(tab) == "" and tab.is_visible("Fence 2: column 19, row 36, running east")
}

const buttons = ["Tomorrow's wind", "Hurry", "Sign: Red door", "Sweep: Well"]

test "one Escape lets go of whatever is in hand, whichever tooltip is showing" {
  set_time_limit(5m)
  tab = open_paused()
  for held in Held.all {
    for button in buttons {
      tab.click(button)
      take_hold(tab, held)

      // A drag takes the focus from the button, so the keys bring it back.
      if held == :dragged_fence { tab.press("tab") }
      wait(1s)
      expect tab.count(role(:tooltip)) == 1
      tab.press("escape")
      if held == :dragged_fence { tab.pointer_up() }
      expect has_let_go(tab)
    }
  }
}

test "while any dialog is open, Escape only closes it, even if it's held down" {
  set_time_limit(5m)
  for held in [Held.chosen_fence, :broom] {
    for button in ["Seasons kept", "How to play", "Restart the season"] {
      tab = if button == "Seasons kept" { open_season(1) } else { open_paused() }
      take_hold(tab, held)
      tab.click(button)
      expect tab.count(css("dialog[open]")) == 1
      tab.key_down("escape")
      expect tab.count(css("dialog[open]")) == 0
      tab.key_repeat("escape")
      tab.key_up("escape")
      expect not has_let_go(tab)
      tab.close()
    }
  }
}
