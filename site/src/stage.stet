// The picture's size and zoom, and where they put everything.
import page
import ./desk
import ./drawing/dyeing
import ./drawing/lanes
import ./drawing/shapes
import ./drawing/timeline { Timeline, Viewport }

pub var width = 1000.0
pub var height = 480.0

pub live dyes = dyeing.dyes(desk.opened)
pub live layout = lanes.lay_out(desk.opened, @height)
pub live stretches = shapes.stretches(desk.opened, @layout)

live days = desk.opened.events.map(event => event.entry.day())
pub live line = Timeline(@days, @width, Viewport {})

task measure {
  await page.watch_rect("#stage", found => {
    if found is some(rect) and rect.width > 0.0 and rect.height > 0.0 {
      (@width, @height) = (rect.width, rect.height)
    }
  })
}
