import page { Window }
import ./workshop

pub table Screen | label: Str {
  design         | "Design"
  templates      | "Templates"
}

pub var current = Screen.design

pub fn show(screen: Screen) {
  workshop.cancel_gesture()
  @current = screen
}

// The browser's own Print command should give the templates too.
task show_templates_to_print {
  loop {
    await Window.wait_for(["beforeprint"])
    finish_typing()
    await next_draw()
    show(:templates)
  }
}

task keep_typing_on_leaving {
  loop {
    await Window.wait_for(["pagehide"])
    finish_typing()
  }
}

// A field reports its entry when it loses the focus, but not if it's taken away first. And a finger
// that drags leaves the focus where it was, so whatever can be dragged calls this when it's
// touched.
pub fn finish_typing() {
  for (id, _) in Window.find("input[id]:focus", "id") { Window.report_change(id) }
}
