// Looks at the picture wherever the camera has gone.
import shading { Vec2, vec2 }
import test_tabs { BrowserTab, TestColor, css }
import ../draw/camera { View }
import ../draw/scene { Scene, Viewing }
import ../rules/job { Job }
import ./screen { Pixels, Screen }

fn measured(tab: BrowserTab, selector: Str) -> Pixels {
  box = tab.bounding_box(css(selector))
  Pixels { corner: vec2(F32(box.x), F32(box.y)), size: vec2(F32(box.width), F32(box.height)) }
}

pub fn screen_of(tab: BrowserTab) -> Screen {
  Screen {
    size: measured(tab, "canvas").size,
    roster: measured(tab, ".roster"),
    advice: measured(tab, ".advice"),
  }
}

// A tab can't be asked where its camera is. So a test works that out from the page's panels, and
// then looks for paint where the machines should be.
pub data Picture { tab: BrowserTab, screen: Screen, view: View }

pub fn settled_picture(tab: BrowserTab, job: Job, viewing: Viewing = Viewing {}) -> Picture {
  var scene = Scene(job)
  screen = screen_of(tab)
  for _ in 0..180 { scene.look_at(job, viewing, screen.stage()) }
  Picture { tab, screen, view: scene.camera.view(screen.size) }
}

pub fn Picture.pixel_of(self, place: Vec2) -> Vec2 { @screen.pixel_of(@view, place) }

pub fn Picture.color_at(self, place: Vec2) -> TestColor {
  pixel = @pixel_of(place)
  @tab.color_at(css("canvas"), F64(pixel.x), F64(pixel.y))
}
