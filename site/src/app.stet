// The page: a canvas that shows the site, and takes the player's driving.
import browser
import ./play

view Page() {
  <main on.keydown={play.press_key(event)} on.keyup={play.release_key(event)}>
    <canvas
      role="img"
      aria-label="A building site beside a bog, seen from above"
      on.mount={play.show_on(element)}
      on.pointerdown={if event.button == 0 { play.press_pointer(event) }}
      on.pointermove={play.move_pointer(event)}
      on.pointerup={play.release_pointer()}
      on.pointercancel={play.release_pointer()}
    ></canvas>
    if play.has_gpu == false { <p>"This page needs WebGPU."</p> }
  </main>
}
