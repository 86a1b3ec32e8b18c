// When a browser's graphics restart, it hands each canvas back blank. So whatever isn't painted in
// every frame has to be painted again when this count changes.
import browser

pub var count = 0

task count_wipes {
  // The event doesn't bubble.
  document.on_contextrestored(_ => @count += 1, capture: true)
}
