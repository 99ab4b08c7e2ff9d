// The page: it steps the job 60 times a second, and draws it on each frame.
import browser
import gpu
import graphics
import ./draw/scene { Scene }
import ./rules/grid { ticks_a_second }
import ./rules/job { Job }
import ./foreman/foreman { Foreman }

const tick_ms = 1000.0 / ticks_a_second

var screen: HTMLCanvasElement? = none
var has_gpu: Bool? = none

// A browser may take its GPU away, as after a long sleep, and then have none for a while.
task find_gpu {
  loop {
    @has_gpu = await gpu.start()
    if @has_gpu == true {
      await gpu.lost()
      @has_gpu = none
    }

    await sleep(2s)
  }
}

task play {
  run while @has_gpu == true and @screen is some(canvas)

  var job = Job(1), scene = Scene(job), foreman = Foreman()
  var last_frame = await Window.next_frame(), unspent = tick_ms / 4
  loop {
    now = await Window.next_frame()

    // A hidden tab gets no frames, so the gap is limited.
    unspent = min(unspent + now - last_frame, 6.25 * tick_ms)
    last_frame = now
    while unspent >= tick_ms {
      order = foreman.drive(edit job)
      job.step(order)
      scene.step(job)
      unspent -= tick_ms
    }

    graphics.resize_to_display(canvas)
    scene.draw(canvas, job)
  }
}

view Page() {
  <main>
    <canvas
      role="img"
      aria-label="A building site beside a bog, seen from above"
      on.mount={@screen = element}
    ></canvas>
    if @has_gpu == false { <p>"This page needs WebGPU."</p> }
  </main>
}
