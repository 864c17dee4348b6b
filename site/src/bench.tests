import random
import test_tabs { BrowserTab, css, wait }
import ./helpers {
  Shown, aim_chisel, lean_slider, open_workshop, pull_slider, shown_code, shown_setup, sleeper,
}

with test_tabs

const carrot = "1-2-3-4-5-6-7-8-9-10-11-12-12-12-12-10-4-3"

test "undoing a top from the shelf brings back the launch too, and undoing a cut doesn't" {
  mine = "3b-6-10-15-21b-22b-15-7-3-2-2-2-3-5"
  tab = open_workshop("/?top={mine}&pull=91&lean=3")
  tab.click("Middle")
  tab.click("Carrot")
  tab.click("Undo")
  expect shown_setup(tab) == (mine, 91, 3, "Middle")
  tab.click("Redo")
  expect shown_setup(tab) == (carrot, 70, 10, "Slope")
  tab.click("Wider")
  tab.type(pull_slider, "40")
  tab.click("Middle")
  tab.click("Undo")
  expect shown_setup(tab) == (carrot, 40, 10, "Middle")
}

test "a top from the shelf that changes only the launch is a step" {
  tab = open_workshop()
  tab.type(pull_slider, "91")
  expect tab.is_disabled("Undo")
  tab.click("Sleeper")
  expect shown_setup(tab) == (sleeper, 65, 13, "Slope") and tab.is_enabled("Undo")
  tab.click("Pull the string")
  tab.click("Undo")
  expect shown_setup(tab) == (sleeper, 91, 13, "Slope") and tab.is_enabled("Tap")
}

type Move =
  | take_sleeper
  | take_carrot
  | launch_again
  | cut
  | drag
  | pull
  | lean
  | drop
  | undo
  | redo

// What undoing or redoing a step brings back. A cut only brings back its shape.
data Step { shown: Shown, is_cut: Bool }

// The rules of Undo, with two plain lists.
data Model { now: Shown, past: List<Step> = [], future: List<Step> = [] }

fn Model.step_to(edit self, next: Shown, is_cut: Bool) {
  if next == @now { return }
  @past.push(Step { shown: @now, is_cut })
  @future.clear()
  @now = next
}

fn cross(edit now: Shown, edit from: List<Step>, edit to: List<Step>) {
  step = from.pop() else return
  to.push(Step { shown: now, is_cut: step.is_cut })
  if step.is_cut { now.0 = step.shown.0 } else { now = step.shown }
}

// There are few pulls and leans, so that a top often changes only some of the four, or none.
test "any run of cuts, sliders, shelf tops and launches is undone and redone by the rules" {
  set_time_limit(180s)
  var rng = random.new(each(1..=3))
  logged: Shown = ("1-2-3-4", 70, 13, "Middle")
  tab = open_workshop("/?top=1-2-3-4&drop=middle&pull=70&lean=13")
  tab.click("Pull the string")
  wait(5s)
  var model = Model { now: logged }
  for _ in 0..100 {
    move = rng.choice(Move.all[..] + [:undo, :undo, :redo, :redo]) else panic("there are moves")
    match move {
      :take_sleeper => {
        tab.click("Sleeper")
        model.step_to((sleeper, 65, 13, "Slope"), false)
      }
      :take_carrot => {
        tab.click("Carrot")
        model.step_to((carrot, 70, 10, "Slope"), false)
      }
      :launch_again => {
        tab.click("Launch spin 1 again")
        model.step_to(logged, false)
      }
      :cut | :drag => {
        if move == :cut { tab.press_in(css("#lathe"), "enter") } else { drag_chisel(tab) }
        model.step_to((shown_code(tab), model.now.1, model.now.2, model.now.3), true)
      }
      :pull => {
        model.now.1 = [65, 70, 91][rng.below(3)]
        tab.type(pull_slider, "{model.now.1}")
      }
      :lean => {
        model.now.2 = [3, 10, 13][rng.below(3)]
        tab.type(lean_slider, "{model.now.2}")
      }
      :drop => {
        model.now.3 = ["Slope", "Middle"][rng.below(2)]
        tab.click(model.now.3)
      }
      :undo => {
        tab.press("ctrl+z")
        cross(edit model.now, edit model.past, edit model.future)
      }
      :redo => {
        tab.press("ctrl+shift+z")
        cross(edit model.now, edit model.future, edit model.past)
      }
    }

    expect (move, shown_setup(tab), tab.is_disabled("Undo"), tab.is_disabled("Redo"))
      == (move, model.now, model.past.is_empty(), model.future.is_empty())
  }
}

fn drag_chisel(tab: BrowserTab) {
  aim_chisel(tab, 2.0, 9.0)
  tab.pointer_down()
  aim_chisel(tab, 3.0, 12.0)
  tab.pointer_up()
}
