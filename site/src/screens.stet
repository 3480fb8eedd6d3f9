import page { Window }
import ./workshop

pub table Screen | label: Str {
  design         | "Design"
  templates      | "Templates"
}

pub var current = Screen.design

pub fn show(screen: Screen) {
  workshop.cancel_gesture()
  @current = screen
}

// The browser's own Print command should give the templates too.
task show_templates_to_print {
  loop {
    await Window.wait_for(["beforeprint"])
    workshop.finish_typing()
    await next_draw()
    show(:templates)
  }
}
